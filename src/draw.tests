import ./calendar { march }
import ./state { Rarity }

fn one_of_each() -> List<Sticker> {
  Rarity.all.map(rarity => Sticker { id: rarity.name, name: rarity.name, rarity })
}

test "each rarity holds its share of the tickets" {
  holders = List.filled_by(32, ticket => holder_of(ticket, one_of_each()))
  expect Rarity.all.map(rarity => holders.count(id => id == rarity.name)) == [20, 8, 3, 1]
}

test "a seed and a date always give the same packet" (bits: u64) {
  expect packet(Seed(bits), march(1), one_of_each()) == packet(Seed(bits), march(1), one_of_each())
}

test "packets differ by day and by collector" {
  stickers = List.filled_by(50, i => Sticker { id: "s{i}", name: "S", rarity: :common })
  var seen = Set<List<Text>>()
  for bits in 0..10 {
    for day in 1..=10 { seen.add(packet(Seed(u64(bits)), march(day), stickers)) }
  }

  expect seen.size == 100
}

test "stickers turn up about as often as their rarity says" {
  var counts = Map<Text, Int>()
  for bits in 0..6_400 {
    for id in packet(Seed(u64(bits)), march(1), one_of_each()) { counts.increment(id) }
  }

  for (id, expected) in [
    ("common", 20_000),
    ("uncommon", 8_000),
    ("rare", 3_000),
    ("legendary", 1_000),
  ] {
    expect counts.get(id) is some(count) and (count - expected).abs() < expected / 10
  }
}

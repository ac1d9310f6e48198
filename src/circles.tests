import random
import ./textbook { sources_by_rounds }

fn bid(collector: Str, sticker: Str, wishes: List<Text>) -> Bid {
  Bid { collector, sticker, wishes }
}

test "three collectors trade, though no two of them could" {
  bids = [bid("ann", "owl", ["wren"]), bid("bo", "wren", ["rook"]), bid("cy", "rook", ["owl"])]
  expect find(bids) == [[0, 1, 2]]
  expect find(bids[..2]).is_empty() and find(bids[1..]).is_empty() and find([]).is_empty()
}

test "a best wish that's taken, or that leads nowhere, gives way to the next" {
  bids = [
    bid("ann", "owl", ["dodo", "wren", "tern", "rook"]),
    bid("bo", "wren", ["swan", "owl"]),
    bid("cy", "swan", ["wren"]),
    bid("di", "tern", ["dodo"]),
    bid("ed", "rook", ["owl"]),
  ]

  expect find(bids) == [[1, 2], [0, 4]]
}

test "the oldest offer of a sticker goes first, unless it can't trade" {
  (ann, bo) = (bid("ann", "owl", ["wren"]), bid("bo", "wren", ["owl"]))
  expect find([ann, bid("cy", "owl", ["wren"]), bo]) == [[0, 2]]
  expect find([bid("cy", "owl", ["dodo"]), ann, bo]) == [[1, 2]]
}

test "two spares aren't given for the same wish" {
  bids = [
    bid("ann", "owl", ["wren"]),
    bid("ann", "owl", ["wren"]),
    bid("bo", "wren", ["owl"]),
    bid("cy", "wren", ["owl"]),
  ]

  expect find(bids) == [[0, 2]]
}

test "a circle can be as long as there are stickers" {
  bids = List.filled_by(25_000, i => bid("c{i}", "s{i}", ["s{(i + 1) % 25_000}"]))
  expect find(bids).map(circle => circle.size) == [25_000]
}

// ## Random markets

// With so few collectors and stickers, bids often compete.
fn random_bids(seed: u64, count: Int) -> List<Bid> {
  var rng = random.new(seed)
  stickers = List.filled_by(2 + rng.below(6), i => "s{i}")
  collectors = 1 + rng.below(count + 1)
  List.filled_by(count, _ => {
    picked = rng.sample(stickers, 1 + rng.below(5))
    bid("c{rng.below(collectors)}", picked[0], copy picked[1..])
  })
}

// For each bid, the bid whose sticker it gets.
fn sources(count: Int, circles: [Circle]) -> List<Int?> {
  var found: List<Int?> = List.filled(count, none)
  for circle in circles {
    for at, member in circle { found[member] = circle[(at + 1) % circle.size] }
  }

  found
}

test "the circles are those of the textbook method" (seed: u64) {
  for count in 0..24 {
    bids = random_bids(seed +% u64(count), count)
    expect sources(count, find(bids)) == sources_by_rounds(bids)
  }
}

test "nobody gets a sticker twice, and no group could all have done better" (seed: u64) {
  for count in 0..24 {
    bids = random_bids(seed +% u64(count), count)
    got = sources(count, find(bids)).map(source => source.map(i => copy bids[i].sticker))
    var wins = Set<(Text, Text)>()
    for i, each in bids {
      if got[i] is some(sticker) { expect wins.add((each.collector, sticker)) }
    }

    // What each bid would rather have had, leaving out what its collector got anyway.
    envies = List.filled_by(count, i => {
      wishes = bids[i].wishes
      better = wishes[..wishes.find_where(wish => got[i] == wish) else wishes.size]
      better.filter(wish => not wins.has((bids[i].collector, wish)))
    })

    // Whoever envies nobody in the group drops out of it. Any who remained would have a loop.
    var group = List.filled_by(count, i => i)
    for _ in 0..count {
      group = group.filter(i => group.any(j => envies[i].has(bids[j].sticker)))
    }

    expect group.is_empty()
  }
}

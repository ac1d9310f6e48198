// Eight collectors play for a fortnight. Each morning is checked against what they had and asked
// for the night before, using only what the API shows them.
import json { Json }
import random
import server/scenarios { TestClient }
import ./scenes { editor, offer, pass_midnight, set_json, sign_up, with_server }

with scenarios

data Card is Json { sticker: Text, serial: Int }
data Terms is Json { wishes: List<Text> }
data Spare is Json { card: Card, offer: Terms? }
data Slot is Json { sticker: Text, serial: Int? }
data AlbumPage is Json { slots: List<Slot> }
data Spares is Json { items: List<Spare> }
data Album is Json { items: List<AlbumPage> }

type Collection { spares: List<Spare>, slots: List<Slot> }

fn collection_of(collector: TestClient) -> Collection {
  Collection {
    spares: json.decode<Spares>(collector.get("/spares?limit=200").body).items,
    slots: json.decode<Album>(collector.get("/album").body).items.flat_map(page => page.slots),
  }
}

fn Collection.cards(self) -> List<Card> {
  pasted = @slots.filter_map(slot => Card { sticker: slot.sticker, serial: try slot.serial })
  pasted + @spares.map(spare => spare.card)
}

fn all_cards(collections: [Collection]) -> List<(Text, Int)> {
  collections.flat_map(each => each.cards()).map(card => (copy card.sticker, card.serial)).sorted()
}

// Opens a packet, pastes what fits, and offers a few of the rest for some of what's missing.
fn play_a_day(collector: TestClient, edit rng: random.Rng) {
  expect collector.post("/packet", "").status() == 201
  var had = Set.of(
    collection_of(collector).slots.filter(slot => slot.serial is not none).map(slot => slot.sticker)
  )
  for spare in collection_of(collector).spares {
    if had.add(spare.card.sticker) {
      expect collector.post("/copies/{spare.card.sticker}/{spare.card.serial}/paste", "").status()
        == 200
    }
  }

  now = collection_of(collector)
  missing = now.slots.filter(slot => slot.serial is none).map(slot => slot.sticker)
  if missing.is_empty() { return }
  for spare in rng.sample(now.spares, 3) {
    wishes = rng.sample(missing, 1 + rng.below(4))
    reply = offer(collector, "{spare.card.sticker}/{spare.card.serial}", wishes)
    expect reply.status() == 200 or reply.text_at("error") == "too_many_offers"
  }
}

// Checks one collector's night, and returns how many swaps they made.
fn check_night(collector: TestClient, evening: Collection, morning: Collection) -> Int {
  expect morning.slots == evening.slots

  (before, after) = (evening.cards(), morning.cards())
  given = evening.spares.filter(spare => not after.has(spare.card))
  received = after.filter(card => not before.has(card))
  expect given.size == received.size
  for card in received {
    expect after.count(each => each.sticker == card.sticker) == 1
  }

  // The report pairs each copy that went with one that came.
  swaps = json.decode<Report>(collector.get("/morning").body).swaps
  expect swaps.size == given.size and received.all(card => swaps.any(swap => swap.got == card))
  for spare in given {
    swap = swaps.first_where(each => each.gave == spare.card) else panic("a swap isn't reported")
    expect spare.offer is some(terms) and terms.wishes.has(swap.got.sticker)
  }

  given.size
}

data Swap is Json { gave: Card, got: Card }
data Report is Json { swaps: List<Swap> }

test "through a season, every swap was asked for, and no copy is made or lost overnight" {
  set_time_limit(120s)
  with_server(() => {
    for set in ["bird", "fish", "moth"] {
      stickers = List.filled_by(12, i => "{set}-{i}")
      _ = editor().post("/sets", set_json(set, stickers.map(id => id[..])))
    }

    collectors = List.filled_by(8, i => sign_up("player{i}"))
    var rng = random.new(1), swaps = 0
    for _ in 0..14 {
      for collector in collectors { play_a_day(collector, edit rng) }
      evening = collectors.map(collector => collection_of(collector))
      pass_midnight()
      morning = collectors.map(collector => collection_of(collector))

      expect all_cards(morning) == all_cards(evening)
      for i, collector in collectors { swaps += check_night(collector, evening[i], morning[i]) }
    }

    // An exchange that did nothing would pass every other check.
    expect swaps >= 20
  })
}

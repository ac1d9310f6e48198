// Eight collectors play for a fortnight. Each morning is checked against what they had and asked
// for the night before, using only what they sent and what the API shows them.
import json { Json }
import random
import server/scenarios { TestClient }
import ./circles { Bid }
import ./scenes { editor, leaderboard, pass_midnight, set_json, sign_up, with_server }
import ./textbook { sources_by_rounds }

with scenarios

data Card is Json { sticker: Text, serial: Int }
data Terms is Json { wishes: List<Text>, paste_on_arrival: Bool }
data Spare is Json { card: Card, offer: Terms? }
data Slot is Json { sticker: Text, serial: Int? }
data AlbumPage is Json { set: Text, bonus_status: Text, missing: Int, slots: List<Slot> }
data Spares is Json { items: List<Spare> }
data Album is Json { items: List<AlbumPage> }

type Collection { spares: List<Spare>, pages: List<AlbumPage> }

fn collection_of(collector: TestClient) -> Collection {
  Collection {
    spares: json.decode<Spares>(collector.get("/spares?limit=200").body).items,
    pages: json.decode<Album>(collector.get("/album").body).items,
  }
}

fn Collection.slots(self) -> List<Slot> { @pages.flat_map(page => page.slots) }

fn Collection.pasted(self) -> List<Card> {
  @slots().filter_map(slot => Card { sticker: slot.sticker, serial: try slot.serial })
}

fn Collection.cards(self) -> List<Card> { @pasted() + @spares.map(spare => spare.card) }

fn AlbumPage.gaps(self, extras: [Text]) -> Int {
  @slots.count(slot => slot.serial is none and not extras.has(slot.sticker))
}

fn Collection.full_pages(self, extras: [Text]) -> List<Text> {
  @pages.filter(page => page.gaps(extras) == 0).map(page => page.set)
}

fn Card.path(self) -> Text { "/copies/{@sticker}/{@serial}" }

fn all_cards(collections: [Collection]) -> List<(Text, Int)> {
  collections.flat_map(each => each.cards()).map(card => (copy card.sticker, card.serial)).sorted()
}

// An offer that was accepted, and hasn't been filled or replaced.
data Standing { player: Int, card: Card, terms: Terms }

// Opens a packet, pastes what fits, and offers a few of the rest for some of what's missing.
fn play_a_day(
  collector: TestClient,
  player: Int,
  edit offers: List<Standing>,
  edit rng: random.Rng,
) {
  expect collector.post("/packet", "").status() == 201
  var had = Set.of(collection_of(collector).pasted().map(card => card.sticker))
  for spare in collection_of(collector).spares {
    if had.add(spare.card.sticker) {
      expect collector.post("{spare.card.path()}/paste", "").status() == 200
    }
  }

  now = collection_of(collector)
  missing = now.slots().filter(slot => slot.serial is none).map(slot => slot.sticker)
  if missing.is_empty() { return }
  for spare in rng.sample(now.spares, 3) {
    terms = Terms {
      wishes: rng.sample(missing, 1 + rng.below(4)),
      paste_on_arrival: rng.below(2) == 0,
    }

    reply = collector.put("{spare.card.path()}/offer", json.encode(terms))
    if reply.status() != 200 {
      expect reply.text_at("error") == "too_many_offers"
      continue
    }

    offers.retain(offer => offer.card != spare.card)
    offers.push(Standing { player, card: spare.card, terms })
  }
}

// Has the editor ask for a sticker to be an extra, and returns how many pages that finishes.
fn make_an_extra(collections: [Collection], edit extras: List<Text>, edit rng: random.Rng) -> Int {
  page = rng.choice(collections[0].pages) else panic("there are sets")
  sticker = rng.choice(page.slots)?.sticker else panic("a page has slots")
  is_last = page.slots.all(slot => slot.sticker == sticker or extras.has(slot.sticker))
  reply = editor().put("/sets/{page.set}/extras/{sticker}", "")
  expect reply.status() == if is_last { 409 } else { 200 }

  full_before = collections.sum(each => each.full_pages(extras).size)
  if not is_last { extras.push(sticker) }
  collections.sum(each => each.full_pages(extras).size) - full_before
}

// An offer that's filled, and the one whose copy it gets.
data Trade { offer: Standing, source: Standing }

// Works out the night by the textbook method. The offers are oldest first.
fn expected_trades(offers: [Standing], evening: [Collection]) -> List<Trade> {
  owned = evening.map(collection => Set.of(collection.cards().map(card => card.sticker)))
  sources = sources_by_rounds(offers.map(offer => Bid {
    collector: "player{offer.player}",
    sticker: offer.card.sticker,
    wishes: offer.terms.wishes.filter(wish => not owned[offer.player].has(wish)),
  }))

  var trades = List<Trade>()
  for at, offer in offers {
    if sources[at] is some(source) { trades.push(Trade { offer, source: offers[source] }) }
  }

  trades
}

// Checks that a collector's night was fair, without asking the textbook.
fn check_night(collector: TestClient, evening: Collection, morning: Collection) {
  (before, after) = (evening.cards(), morning.cards())
  given = evening.spares.filter(spare => not after.has(spare.card))
  received = after.filter(card => not before.has(card))
  expect given.size == received.size
  for card in received {
    expect after.count(each => each.sticker == card.sticker) == 1
  }

  // The report pairs each copy that went with one that came.
  swaps = json.decode<Report>(collector.get("/morning").body).swaps
  expect swaps.size == given.size and received.all(card => swaps.any(swap => swap.got == card))
  for spare in given {
    swap = swaps.first_where(each => each.gave == spare.card) else panic("a swap isn't reported")
    expect spare.offer is some(terms) and terms.wishes.has(swap.got.sticker)
  }
}

data Swap is Json { from: Text, to: Text, gave: Card, got: Card }
data Bonus is Json { set: Text, points: Int }
data Report is Json { swaps: List<Swap>, bonuses: List<Bonus> }

// Checks that a collector made just these trades, and that their album gained what they asked for.
fn check_trades(collector: TestClient, trades: [Trade], evening: Collection, morning: Collection) {
  swaps = json.decode<Report>(collector.get("/morning").body).swaps
  expect Set.of(swaps.map(swap => (swap.gave, swap.got)))
    == Set.of(trades.map(trade => (trade.offer.card, trade.source.card)))

  arrivals =
    trades.filter(trade => trade.offer.terms.paste_on_arrival).map(trade => trade.source.card)
  expect Set.of(morning.pasted()) == Set.of(evening.pasted() + arrivals)
}

// Checks that a collector has been paid for just these pages, and that any other full one is due.
fn check_points(collector: TestClient, player: Int, now: Collection, paid: [Text], extras: [Text]) {
  expect leaderboard(collector)
    .any(it => it.name == "player{player}" and it.points == 100 * paid.size)

  full = now.full_pages(extras)
  for page in now.pages {
    expect page.missing == page.gaps(extras)
    expect page.bonus_status
      == if paid.has(page.set) { "paid" } else if full.has(page.set) { "due" } else { "unearned" }
  }
}

data Swaps is Json { items: List<Swap> }
data History is Json { travels: Swaps }

// Checks the travels of each copy that moved in these trades, which are oldest first.
fn check_travels(collector: TestClient, trades: [Trade]) {
  for card, moves in trades.group_by(trade => trade.source.card) {
    travels = json.decode<History>(collector.get(card.path()).body).travels.items
    expect travels.map(swap => "{swap.from} to {swap.to}")
      == moves.map(move => "player{move.source.player} to player{move.offer.player}")
  }
}

fn play_a_season(page_size: Int, makes_extras: Bool) {
  with_server(() => {
    for set in 0..36 / page_size {
      stickers = List.filled_by(page_size, i => "sticker-{set}-{i}")
      _ = editor().post("/sets", set_json("set-{set}", stickers.map(id => id[..])))
    }

    collectors = List.filled_by(8, i => sign_up("player{i}"))
    var rng = random.new(u64(page_size)), offers = List<Standing>(), season = List<Trade>()
    var paid = List.filled(8, List<Text>()), finished_overnight = 0
    var extras = List<Text>(), finished_by_extras = 0
    for _ in 0..14 {
      for i, collector in collectors { play_a_day(collector, i, edit offers, edit rng) }
      if makes_extras {
        afternoon = collectors.map(collector => collection_of(collector))
        finished_by_extras += make_an_extra(afternoon, edit extras, edit rng)
      }

      evening = collectors.map(collector => collection_of(collector))
      for i, collector in collectors { check_points(collector, i, evening[i], paid[i], extras) }

      trades = expected_trades(offers, evening)
      pass_midnight()
      morning = collectors.map(collector => collection_of(collector))

      expect all_cards(morning) == all_cards(evening)
      for i, collector in collectors {
        check_night(collector, evening[i], morning[i])
        check_trades(
          collector,
          trades.filter(trade => trade.offer.player == i),
          evening[i],
          morning[i],
        )

        full = morning[i].full_pages(extras)
        check_points(collector, i, morning[i], full, extras)
        expect json.decode<Report>(collector.get("/morning").body).bonuses
          == full.filter(set => not paid[i].has(set)).map(set => Bonus { set, points: 100 })
        finished_overnight += full.size - evening[i].full_pages(extras).size
        paid[i] = full
      }

      offers.retain(offer => not trades.any(trade => trade.offer == offer))
      season.extend(trades)
    }

    check_travels(collectors[0], season)

    // A season without each of these would leave some of the checks with nothing to do.
    expect season.size >= 20 and finished_overnight > 0
    expect season.any(trade => trade.source.card.sticker != trade.offer.terms.wishes[0])
    if makes_extras {
      expect finished_by_extras > 0 and season.any(trade => extras.has(trade.source.card.sticker))
    }
  })
}

test "through a season, each night is fair and is the textbook's, and each full page is paid" {
  set_time_limit(120s)
  play_a_season(page_size: each(12, 3, 2), makes_extras: false)
}

test "so it is through a season in which the editor makes an extra a day" {
  set_time_limit(120s)
  play_a_season(page_size: each(4, 3), makes_extras: true)
}

// Plays drawn games of lists and hand offers for three nights. Each night is checked against a
// slow, plain reading of the rules, and for the harm that a list must never do.
import random
import settings
import time { Date }
import zone { Zone }
import server/saved_state
import ./calendar { march }
import ./circles { Bid }
import ./doubles
import ./exchange
import ./state { CopyId, Offer, Rarity, State, Sticker, StickerCopy, StickerSet, WantList }
import ./textbook { sources_by_rounds }

with settings.Given = settings.give(Zone.new_utc())

data Held { id: CopyId, row: StickerCopy }

// Up to 45 stickers, so that a list can run out of wishes and of places.
fn drawn_game(edit rng: random.Rng) -> State {
  var state = State {}
  stickers = List.filled_by(2 + rng.below(44), i => {
    Sticker { id: "s{i}", name: "S", rarity: Rarity.all[rng.below(4)] }
  })

  state.sets.insert("all", StickerSet { title: "All", bonus: 1, stickers })
  ids = stickers.map(sticker => sticker.id)
  for player in 0..2 + rng.below(4) {
    owner = "player{player}"
    var offers = 0
    for sticker in rng.sample(ids, 1 + rng.below(ids.size)) {
      for _ in 0..1 + rng.below(4) {
        var held = StickerCopy { owner, finder: owner, found_on: march(1) }
        if rng.below(4) == 0 and not state.has_pasted(owner, sticker) {
          held.place = :pasted
        } else if rng.below(4) == 0 and offers < 30 {
          offers += 1
          held.place = :offered(Offer {
            id: "{rng.below(1_000_000_000)}",
            wishes: rng.sample(ids, 1 + rng.below(min(ids.size, 20))),
            last_night: march(2 + rng.below(4)),
            paste_on_arrival: rng.below(2) == 0,
          })
        }

        // Serials are in no order, so that the lowest isn't always the first player's.
        serial = rng.below(100) * 100 + state.copies_printed(sticker)
        state.copies.insert(CopyId { sticker, serial }, held)
      }
    }

    if rng.below(6) == 0 { continue }
    state.wants.insert(owner, WantList {
      written: "",
      stickers: rng.sample(ids, ids.size - rng.below(ids.size / 2)),
      keep: rng.sample(ids, rng.below(3)).map(id => Text(id)),
      trade_down: rng.below(2) == 0,
      paste_on_arrival: rng.below(2) == 0,
      last_night: march(2 + rng.below(6)),
    })
  }

  state
}

fn copies_of(state: State, owner: Str) -> List<Held> {
  all = state.copies.all().to_list().map(((id, row)) => Held { id, row })
  all.filter(held => held.row.owner == owner)
}

// A higher number is rarer.
fn rank(state: State, sticker: Str) -> Int {
  all = state.sets.get("all")?.stickers else panic("it's the only set")
  Int(all.first_where(each => each.id == sticker)?.rarity else panic("it's in the set"))
}

// Returns the missing stickers that a double of this one may go for.
fn goes_for(state: State, owner: Str, list: WantList, sticker: Str) -> List<Text> {
  owned = copies_of(state, owner).map(held => held.id.sticker)
  list.stickers.map(wish => Text(wish)).filter(wish => {
    not owned.has(wish) and (list.trade_down or rank(state, wish) >= rank(state, sticker))
  })
}

fn plain_doubles(state: State, owner: Str, list: WantList, night: Date) -> List<CopyId> {
  if night > list.last_night { return [] }
  mine = copies_of(state, owner)
  rest = mine.filter(held => held.row.place is not :offered(_))
  var found = List<CopyId>()
  for sticker, group in rest.group_by(held => held.id.sticker) {
    if group.size < 2 or list.keep.has(sticker) { continue }
    if goes_for(state, owner, list, sticker).is_empty() { continue }
    unpasted = group.filter(held => held.row.place is :loose).map(held => held.id)
    found.push(unpasted.max() else panic("only one is pasted"))
  }

  found.sort_by(id => (-rank(state, id.sticker), id.sticker[..]))
  found.truncate(30 - (mine.size - rest.size))
  found
}

data Entry { id: CopyId, owner: Text, wishes: List<Text>, pastes: Bool }

// Returns the night's hand offers, oldest first, and then its doubles, lowest serial first.
fn plain_entries(state: State, night: Date) -> List<Entry> {
  by_hand = state.copies.all().to_list().filter_map(((id, row)) => {
    :offered(offer) = row.place else return none
    owned = copies_of(state, row.owner).map(held => held.id.sticker)
    wishes = offer.wishes.map(wish => Text(wish)).filter(wish => not owned.has(wish))
    (offer.id, Entry { id, owner: row.owner, wishes, pastes: offer.paste_on_arrival })
  })

  var by_list = List<Entry>()
  for (owner, list) in state.wants.all().to_list() {
    offered = plain_doubles(state, owner, list, night)
    expect doubles.of_list(state, owner, list, night) == offered
    for id in offered {
      wishes = goes_for(state, owner, list, id.sticker)
      by_list.push(Entry { id, owner, wishes, pastes: list.paste_on_arrival })
    }
  }

  on_offer = by_hand.map(it => it.1.id.sticker) + by_list.map(it => it.id.sticker)
  for edit entry in by_list {
    entry.wishes.retain(wish => on_offer.has(wish))
    entry.wishes.truncate(20)
  }

  by_hand.sorted_by(it => it.0[..]).map(it => it.1) + by_list.sorted_by(it => it.id.serial)
}

// Holds the exchange, checks it, and returns how many doubles it traded.
fn play_night(edit state: State, night: Date) -> Int {
  evening = copy state
  var tx = saved_state.fake_tx("", night.start_of_day())
  exchange.hold(edit state, edit tx)
  saved_state.run_rules(evening, state, edit tx)
  expect tx.broken_rule is none

  entries = plain_entries(evening, night)
  sources = sources_by_rounds(entries.map(entry => {
    Bid { collector: entry.owner, sticker: entry.id.sticker, wishes: entry.wishes }
  }))

  var winners = Map<CopyId, Entry>()
  for at, entry in entries {
    if sources[at] is some(source) { winners[entries[source].id] = entry }
  }

  var traded = 0
  for (id, was) in evening.copies.all().to_list() {
    now = state.copies.get(id) else panic("no copy is destroyed")
    expect now.owner == (winners.get(id)?.owner else was.owner)
    expect (now.place is :pasted) == (winners.get(id)?.pastes else (was.place is :pasted))
    if was.place is :loose and now.owner != was.owner {
      traded += 1
      expect copies_of(state, was.owner).any(held => held.id.sticker == id.sticker)
    }
  }

  traded
}

fn play(seed: u64) -> Int {
  var rng = random.new(seed)
  var state = drawn_game(edit rng), traded = 0

  // The plain model doesn't look at these, since an extra is traded like any other sticker.
  expect state.sets.update("all", set => {
    set.extras = rng.sample(set.stickers.map(sticker => sticker.id), rng.below(set.stickers.size))
  })

  for day in 2..=4 { traded += play_night(edit state, march(day)) }
  traded
}

test "each night with lists is the textbook's, and takes no last copy" (seed: u64) {
  set_time_limit(120s)
  _ = play(seed)
}

test "the drawn games do trade doubles" {
  expect List.filled_by(10, seed => play(u64(seed))).sum() >= 50
}

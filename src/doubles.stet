// Which copies a want list offers. That's worked out afresh each time, and none of it is saved.
part doubles_facts

import time { Date }
import ./offers { max_offers_each }
import ./state { CopyId, max_wishes, Rarity, Slug, State, WantList }

// Returns the listed stickers that the collector lacks, best first.
pub fn missing(state: State, collector: Str, list: WantList) -> List<Slug> {
  list.stickers.filter(wish => not state.has_sticker(collector, wish))
}

fn may_go_for(list: WantList, given: Rarity, wanted: Rarity) -> Bool {
  list.trade_down or wanted.weight <= given.weight
}

// Every rarity in this module is found through one of these. A lookup has to read the sticker's
// whole set, so it remembers the rest of that set's rarities too.
type Rarities { known: Map<Text, Rarity> = Map() }

fn Rarities.of(edit self, state: State, sticker: Str) -> Rarity {
  claim if (old self).are_true(state) { @are_true(state) and state.has_rarity(sticker, result) }

  if @known.get(sticker) is some(rarity) { return rarity }
  (_, set) = state.set_of(sticker)
  for done, each in set.stickers {
    invariant every at in 0..done { @known.has(set.stickers[at].id) }

    _ = @known.get_or_insert(each.id, each.rarity)
  }

  @known.get(sticker) else panic("it's in its set")
}

// Returns the copies that a list offers on this night, rarest first and then by sticker.
pub fn of_list(state: State, collector: Str, list: WantList, night: Date) -> List<CopyId> {
  claim every id in result { may_offer(state, collector, list, id, night) }

  var rarities = Rarities {}
  of_list_using(edit rarities, state, collector, list, night)
}

// This is `of_list`, for a caller that shares its rarities among many lists.
//
// A collector may have thousands of spares, so this only reads their ids, and then looks at one
// sticker's copies at a time until their places are filled.
fn of_list_using(
  edit rarities: Rarities,
  state: State,
  collector: Str,
  list: WantList,
  night: Date,
) -> List<CopyId> {
  claim every id in result { may_offer(state, collector, list, id, night) }

  if list.last_night < night { return [] }
  wanted = missing(state, collector, list).map(wish => rarities.of(state, wish))
  rarest = wanted.min_by(rarity => rarity.weight) else return []

  // These come in order of sticker, which the sort keeps within each rarity.
  var spares = state.copies.all_with_key(it => it.spare_of, collector).keys()
  spares.dedup_by(id => id.sticker[..])
  var stickers = spares.map(id => (rarities.of(state, id.sticker), id.sticker[..]))
  stickers.sort_by_int(((rarity, _)) => rarity.weight)

  own_places = max_offers_each - state.copies.count_by(it => it.offered_by, collector)
  var found = List<CopyId>()
  for (rarity, sticker) in stickers {
    if found.size >= own_places { break }
    if list.keep.has(sticker) or not may_go_for(list, rarity, rarest) { continue }
    found.push(state.double_of(collector, sticker) else continue)
  }

  found
}

// A copy that a list puts into the night's exchange.
pub data Double { id: CopyId, wishes: List<Slug>, paste_on_arrival: Bool }

// Returns the night's doubles, with each sticker's lowest serial first. They fill the room that the
// copies offered `by_hand` leave in an exchange of this `capacity`.
pub fn for_night(state: State, night: Date, by_hand: [CopyId], capacity: Int) -> List<Double> {
  claim every double in result {
    is_offered(state, double.id, night) and has_its_terms(state, double)
  }

  claim every j in 0..result.size {
    every i in 0..j { result[i].id != result[j].id }
  }

  ids = admitted(state, night, room: capacity - by_hand.size)
  if ids.is_empty() { return [] }

  on_offer = Set.of(by_hand.map(id => id.sticker) + ids.map(id => id.sticker))
  var rarities = Rarities {}
  ids.keys().sorted().map(id => with_wishes(edit rarities, state, id, on_offer))
}

// The lists take turns, so that each gets its first double in before any gets its second. Within a
// turn, doubles go by sticker and serial.
fn admitted(state: State, night: Date, room: Int) -> Set<CopyId> {
  claim every id in result { is_offered(state, id, night) }

  var queue = List<(Int, CopyId)>(), rarities = Rarities {}
  for row in state.wants.all() {
    invariant every entry in queue { is_offered(state, entry.1, night) }

    for turn, id in of_list_using(edit rarities, state, row.key(), row.value(), night) {
      queue.push((turn, id))
    }
  }

  Set.of(queue.sorted().first_items(room).map(((_, id)) => id))
}

// A double wishes for the first few missing stickers that it may go for and that are on offer.
fn with_wishes(edit rarities: Rarities, state: State, id: CopyId, on_offer: Set<Text>) -> Double {
  proved require rarities.are_true(state)
  claim rarities.are_true(state)
  claim result.id == id and has_its_terms(state, result)

  owner = state.copies.get(id)?.owner else panic("a double is a copy")
  list = state.wants.get(owner) else panic("its owner's list offered it")
  given = rarities.of(state, id.sticker)
  var wishes = List<Slug>()
  for wish in list.stickers {
    if not on_offer.has(wish) { continue }
    wanted = rarities.of(state, wish)
    if may_go_for(list, given, wanted) and not state.has_sticker(owner, wish) { wishes.push(wish) }
    if wishes.size == max_wishes { break }
  }

  Double { id, wishes, paste_on_arrival: list.paste_on_arrival }
}

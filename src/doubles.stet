// Which copies a want list offers. That's worked out afresh each time, and none of it is saved.
import time { Date }
import ./offers { max_offers_each }
import ./state { CopyId, max_wishes, Rarity, Slug, State, WantList }

// Returns the listed stickers that the collector lacks, best first.
pub fn missing(state: State, collector: Str, list: WantList) -> List<Slug> {
  list.stickers.filter(wish => not state.has_sticker(collector, wish))
}

fn may_go_for(list: WantList, given: Rarity, wanted: Rarity) -> Bool {
  list.trade_down or wanted.weight <= given.weight
}

// The rarities that have been looked up so far. Each lookup reads a whole set.
type Rarities { known: Map<Text, Rarity> = Map() }

fn Rarities.of(edit self, state: State, sticker: Str) -> Rarity {
  if @known.get(sticker) is some(rarity) { return rarity }
  for each in state.set_of(sticker).1.stickers { @known[each.id] = each.rarity }
  @known.get(sticker) else panic("it's in its set")
}

// Returns the copies that a list offers on this night, rarest first and then by sticker.
pub fn of_list(state: State, collector: Str, list: WantList, night: Date) -> List<CopyId> {
  claim every id in result { may_offer(state, collector, list, id, night) }

  var rarities = Rarities {}
  offered_by(state, edit rarities, collector, list, night)
}

// A collector may have thousands of spares, so this only reads their ids, and then looks at one
// sticker's copies at a time until the places are filled.
fn offered_by(
  state: State,
  edit rarities: Rarities,
  collector: Str,
  list: WantList,
  night: Date,
) -> List<CopyId> {
  claim every id in result { may_offer(state, collector, list, id, night) }

  if list.last_night < night { return [] }
  wanted = missing(state, collector, list).map(wish => rarities.of(state, wish))
  rarest = wanted.min_by(rarity => rarity.weight) else return []

  // These come in order of sticker, which the sort keeps within each rarity.
  var spares = state.copies.all_with_key(it => it.spare_of, collector).keys()
  spares.dedup_by(id => id.sticker[..])
  var stickers = spares.map(id => (rarities.of(state, id.sticker), id.sticker[..]))
  stickers.sort_by_int(((rarity, _)) => rarity.weight)

  places = max_offers_each - state.copies.count_by(it => it.offered_by, collector)
  var found = List<CopyId>()
  for (rarity, sticker) in stickers {
    if found.size >= places { break }
    if list.keep.has(sticker) or not may_go_for(list, rarity, rarest) { continue }
    found.push(state.double_of(collector, sticker) else continue)
  }

  found
}

// A copy that a list puts into the night's exchange.
pub data Double { id: CopyId, wishes: List<Slug>, paste_on_arrival: Bool }

// Returns the night's doubles, with each sticker's lowest serial first. They fill the places in the
// exchange that the copies offered `by_hand` leave.
pub fn for_night(state: State, night: Date, by_hand: [CopyId], places: Int) -> List<Double> {
  claim every double in result {
    is_offered(state, double.id, night) and has_its_terms(state, double)
  }

  claim every j in 0..result.size {
    every i in 0..j { result[i].id != result[j].id }
  }

  ids = admitted(state, night, places - by_hand.size)
  if ids.is_empty() { return [] }

  stickers = Set.of(by_hand.map(id => id.sticker) + ids.map(id => id.sticker))
  on_offer = Map.of(stickers.keys(), sticker => (sticker, state.rarity(sticker)))
  ids.keys().sorted().map(id => with_wishes(state, id, on_offer))
}

// The lists take turns, so that each gets its first double in before any gets its second. Within a
// turn, doubles go by sticker and serial.
fn admitted(state: State, night: Date, room: Int) -> Set<CopyId> {
  claim every id in result { is_offered(state, id, night) }

  var queue = List<(Int, CopyId)>(), rarities = Rarities {}
  for row in state.wants.all() {
    invariant every entry in queue { is_offered(state, entry.1, night) }

    for turn, id in offered_by(state, edit rarities, row.key(), row.value(), night) {
      queue.push((turn, id))
    }
  }

  Set.of(queue.sorted().first_items(room).map(((_, id)) => id))
}

// A double wishes for the first few missing stickers that it may go for and that are on offer.
fn with_wishes(state: State, id: CopyId, on_offer: Map<Text, Rarity>) -> Double {
  proved require every sticker, rarity in on_offer { state.rarity_in_set(sticker) == rarity }
  claim result.id == id and has_its_terms(state, result)

  owner = state.copies.get(id)?.owner else panic("a double is a copy")
  list = state.wants.get(owner) else panic("its owner's list offered it")
  given = state.rarity(id.sticker)
  var wishes = List<Slug>()
  for wish in list.stickers {
    wanted = on_offer.get(wish) else continue
    if may_go_for(list, given, wanted) and not state.has_sticker(owner, wish) { wishes.push(wish) }
    if wishes.size == max_wishes { break }
  }

  Double { id, wishes, paste_on_arrival: list.paste_on_arrival }
}

// The copy is a double that the list doesn't keep, and the list isn't resting.
spec fn may_offer(state: State, collector: Str, list: WantList, id: CopyId, night: Date) -> Bool {
  night <= list.last_night and not list.keep.has(id.sticker) and state.is_double(collector, id)
}

pub spec fn is_offered(state: State, id: CopyId, night: Date) -> Bool {
  held = state.copies.row(id) else return false
  state.wants.row(held.owner) is some(list) and may_offer(state, held.owner, list, id, night)
}

// The list lets a double of the sticker `given` go for the sticker `wanted`.
pub spec fn allows(state: State, list: WantList, given: Str, wanted: Str) -> Bool {
  list.stickers.any(wish => wish == wanted)
    and (list.trade_down or is_as_rare(state, wanted, given))
}

spec fn is_as_rare(state: State, one: Str, other: Str) -> Bool {
  state.rarity_in_set(one) is some(ones)
    and state.rarity_in_set(other) is some(others)
    and ones.weight <= others.weight
}

pub spec fn has_its_terms(state: State, double: Double) -> Bool {
  held = state.copies.row(double.id) else return false
  list = state.wants.row(held.owner) else return false
  double.paste_on_arrival == list.paste_on_arrival
    and every wish in double.wishes { allows(state, list, double.id.sticker, wish) }
}

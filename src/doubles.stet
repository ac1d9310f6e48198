// Which copies a want list offers. That's worked out afresh each time, and none of it is saved.
import time { Date }
import ./offers { max_offers_each }
import ./state { CopyId, Rarity, Slug, State, WantList }

// Returns the listed stickers that the collector lacks, best first.
pub fn missing(state: State, collector: Str, list: WantList) -> List<Slug> {
  list.stickers.filter(wish => not state.has_sticker(collector, wish))
}

fn may_go_for(list: WantList, given: Rarity, wanted: Rarity) -> Bool {
  list.trade_down or wanted.weight <= given.weight
}

// Returns the copies that a list offers on this night, rarest first and then by sticker.
pub fn of_list(state: State, collector: Str, list: WantList, night: Date) -> List<CopyId> {
  if list.last_night < night { return [] }
  wanted = missing(state, collector, list).map(wish => state.rarity(wish))
  rarest = wanted.min_by(rarity => rarity.weight) else return []

  spares = state.copies.all_with_key(it => it.spare_of, collector).keys()
  var found = List<(Int, CopyId)>()
  for sticker in Set.of(spares.map(id => id.sticker)) {
    if list.keep.has(sticker) { continue }
    id = state.double_of(collector, sticker) else continue
    rarity = state.rarity(sticker)
    if may_go_for(list, rarity, rarest) { found.push((rarity.weight, id)) }
  }

  places = max_offers_each - state.copies.count_by(it => it.offered_by, collector)
  found.sorted().first_items(places).map(((_, id)) => id)
}

// The terms that the claims about doubles use. None of this runs.
part of doubles

spec fn Rarities.are_true(self, state: State) -> Bool {
  every sticker, rarity in @known { state.has_rarity(sticker, rarity) }
}

// The copy is a double that the list doesn't keep, and the list isn't resting.
spec fn may_offer(state: State, collector: Str, list: WantList, id: CopyId, night: Date) -> Bool {
  night <= list.last_night and not list.keep.has(id.sticker) and state.is_double(collector, id)
}

pub spec fn is_offered(state: State, id: CopyId, night: Date) -> Bool {
  held = state.copies.row(id) else return false
  state.wants.row(held.owner) is some(list) and may_offer(state, held.owner, list, id, night)
}

// The list lets a double of the sticker `given` go for the sticker `wanted`.
pub spec fn allows(state: State, list: WantList, given: Str, wanted: Str) -> Bool {
  list.stickers.any(wish => wish == wanted)
    and (list.trade_down or is_as_rare(state, wanted, given))
}

spec fn is_as_rare(state: State, one: Str, other: Str) -> Bool {
  any ones: Rarity {
    any others: Rarity {
      state.has_rarity(one, ones)
        and state.has_rarity(other, others)
        and ones.weight <= others.weight
    }
  }
}

pub spec fn has_its_terms(state: State, double: Double) -> Bool {
  held = state.copies.row(double.id) else return false
  list = state.wants.row(held.owner) else return false
  double.paste_on_arrival == list.paste_on_arrival
    and every wish in double.wishes { allows(state, list, double.id.sticker, wish) }
}

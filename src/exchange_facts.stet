// The terms that the exchange's claims use. None of this runs.
part of exchange

// The same numbered copies exist, so each sticker has as many as it had.
spec fn has_same_copies(before: State, after: State) -> Bool {
  every id: CopyId {
    (after.copies.row(id) is none) == (before.copies.row(id) is none)
  }
}

// The copy is offered tonight, by hand or by its owner's list.
spec fn is_on_offer(evening: State, id: CopyId, held: StickerCopy, night: Date) -> Bool {
  if held.place is :offered(offer) { return night <= offer.last_night }
  doubles.is_offered(evening, id, night)
}

// The copy's offer, or else its owner's list, would take this sticker for it.
spec fn asks_for(evening: State, id: CopyId, held: StickerCopy, sticker: Str) -> Bool {
  if held.place is :offered(offer) { return offer.wishes.any(wish => wish == sticker) }
  evening.wants.row(held.owner) is some(list) and doubles.allows(evening, list, id.sticker, sticker)
}

spec fn pastes_on_arrival(evening: State, held: StickerCopy) -> Bool {
  if held.place is :offered(offer) { return offer.paste_on_arrival }
  evening.wants.row(held.owner) is some(list) and list.paste_on_arrival
}

// Each lot is a different copy, whose offer stands tonight.
spec fn are_lots(evening: State, lots: [Lot], night: Date) -> Bool {
  (every lot in lots {
    identical(evening.copies.row(lot.id), some(lot.held))
      and is_on_offer(evening, lot.id, lot.held, night)
      and lot.paste_on_arrival == pastes_on_arrival(evening, lot.held)
      and every wish in lot.wishes { asks_for(evening, lot.id, lot.held, wish) }
  })
    and every j in 0..lots.size {
      every i in 0..j { lots[i].id != lots[j].id }
    }
}

spec fn would_take(evening: State, lot: Lot, sticker: Str) -> Bool {
  lot.wishes.any(wish => wish == sticker) and not evening.owns(lot.held.owner, sticker)
}

spec fn is_fair_circle(evening: State, lots: [Lot]) -> Bool {
  lots.size <= 1 << 48 and every at in 0..lots.size {
    would_take(evening, lots[at], lots[next(at, lots.size)].id.sticker)
  }
}

spec fn is_untouched(before: State, after: State, id: CopyId) -> Bool {
  identical(after.copies.row(id), before.copies.row(id))
}

// Only these lots have changed, and any new record is of one of them.
spec fn only_touches(before: State, after: State, lots: [Lot], now: Moment) -> Bool {
  (every id: CopyId {
    is_untouched(before, after, id) or any lot in lots { lot.id == id }
  })
    and every id: SwapId {
      identical(after.swaps.row(id), before.swaps.row(id))
        or (before.swaps.row(id) is none and id.1 == now and any lot in lots { lot.id == id.0 })
    }
}

// The lot at this position has gone to the owner of the one before it, and its record says so.
spec fn is_passed_on(
  state: State,
  lots: [Lot],
  at: Int,
  circle: Str,
  now: Moment,
  night: Date,
) -> Bool {
  if not (0 <= at < lots.size <= 1 << 48) { return false }
  (lot, receiver) = (lots[at], lots[previous(at, lots.size)])
  (from, to) = (lot.held.owner, receiver.held.owner)
  moved = StickerCopy {
    ..lot.held,
    owner: to,
    place: if receiver.paste_on_arrival { :pasted } else { :loose },
  }

  swap = Swap { night, circle, position: at, from, to, in_return: lots[next(at, lots.size)].id }
  identical(state.copies.row(lot.id), some(moved))
    and identical(state.swaps.row((lot.id, now)), some(swap))
}

// The copy has changed hands as its offer asked, its owner has been repaid, and the record is true.
spec fn is_traded(evening: State, state: State, id: CopyId, now: Moment, night: Date) -> Bool {
  held = evening.copies.row(id) else return false
  moved = state.copies.row(id) else return false
  swap = state.swaps.row((id, now)) else return false
  wanted = evening.copies.row(swap.in_return) else return false
  received = state.copies.row(swap.in_return) else return false
  following = state.swaps.row((swap.in_return, now)) else return false

  has_moved = moved.owner != held.owner
    and moved.place is not :offered(_)
    and is_on_offer(evening, id, held, night)
  is_repaid = asks_for(evening, id, held, swap.in_return.sticker)
    and wanted.owner != held.owner
    and received.owner == held.owner
  is_placed = if pastes_on_arrival(evening, held) {
    received.place is :pasted
  } else {
    received.place is :loose
  }

  is_recorded = swap.night == night and swap.from == held.owner and swap.to == moved.owner
  is_in_order = following.circle == swap.circle
    and (following.position == swap.position + 1 or (following.position == 0 and swap.position > 0))
  keeps_finder = moved.finder == held.finder and moved.found_on == held.found_on
  is_new = not evening.owns(moved.owner, id.sticker)
  has_moved and is_repaid and is_placed and is_recorded and is_in_order and keeps_finder and is_new
}

// Each record that has changed is a new one, of a copy that was traded.
spec fn only_records_trades(evening: State, state: State, now: Moment, night: Date) -> Bool {
  every id: SwapId {
    identical(state.swaps.row(id), evening.swaps.row(id))
      or (evening.swaps.row(id) is none
        and id.1 == now
        and is_traded(evening, state, id.0, now, night))
  }
}

spec fn only_trades(evening: State, state: State, now: Moment, night: Date) -> Bool {
  only_records_trades(evening, state, now, night) and every id: CopyId {
    is_untouched(evening, state, id) or is_traded(evening, state, id, now, night)
  }
}

// Each copy has been left alone or traded, or its offer has lapsed.
spec fn is_fair_night(evening: State, morning: State, now: Moment, night: Date) -> Bool {
  only_records_trades(evening, morning, now, night) and every id: CopyId {
    is_untouched(evening, morning, id)
      or has_lapsed(evening, morning, id, night)
      or is_traded(evening, morning, id, now, night)
  }
}

spec fn has_lapsed(before: State, after: State, id: CopyId, night: Date) -> Bool {
  before.copies.row(id) is some(held)
    and held.place is :offered(offer)
    and offer.last_night <= night
    and identical(after.copies.row(id), some(StickerCopy { ..held, place: :loose }))
}

// Whoever had a copy that they didn't offer by hand still has a copy of its sticker.
spec fn leaves_last_copies(evening: State, morning: State) -> Bool {
  every id: CopyId {
    if evening.copies.row(id) is some(held) and held.place is not :offered(_) {
      morning.owns(held.owner, id.sticker)
    }
  }
}

// A double has another copy beside it that isn't offered by hand, and only one can be the highest.
proof fn fair_night_leaves_last_copies(evening: State, morning: State, now: Moment, night: Date) {
  require is_fair_night(evening, morning, now, night)
  claim leaves_last_copies(evening, morning)
}

// This is none unless the copy has changed hands.
spec fn new_owner(before: State, after: State, id: CopyId) -> Text? {
  owner = (try after.copies.row(id)).owner
  if before.copies.row(id)?.owner == owner { none } else { owner }
}

// Nobody has received two copies of one sticker.
spec fn brings_no_doubles(evening: State, state: State) -> Bool {
  every one: CopyId {
    every other: CopyId {
      if new_owner(evening, state, one) is some(owner)
          and new_owner(evening, state, other) == owner {
        one == other or one.sticker != other.sticker
      }
    }
  }
}

// No copy is what was received in return for two.
spec fn repays_separately(evening: State, state: State, now: Moment) -> Bool {
  every one: CopyId {
    every other: CopyId {
      if new_owner(evening, state, one) is not none
          and new_owner(evening, state, other) is not none {
        one == other
          or state.swaps.row((one, now))?.in_return != state.swaps.row((other, now))?.in_return
      }
    }
  }
}

// No copy has been pasted but these.
spec fn only_pastes(before: State, after: State, lots: [Lot]) -> Bool {
  every id: CopyId {
    if after.copies.row(id) is some(held) and held.place is :pasted {
      is_untouched(before, after, id) or any lot in lots { lot.id == id }
    }
  }
}

// If this copy is pasted on a full page, that page has an award.
spec fn is_rewarded(evening: State, state: State, id: CopyId) -> Bool {
  held = state.copies.row(id) else return true
  held.place is not :pasted or every set_id: Text {
    if state.sets.rows_with(it => it.sticker, id.sticker).get(set_id) is some(set)
        and bonuses.is_full(evening, state, held.owner, set) {
      state.awards.row((held.owner, set_id)) is not none
    }
  }
}

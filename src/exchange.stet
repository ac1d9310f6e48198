// The exchange at midnight. It's one change, so a crash leaves either every circle swapped or none.
import time { Date }
import server/http
import server/jobs
import server/saved_state { Tx }
import ./bonuses
import ./circles { Bid }
import ./days
import ./state { CopyId, database, State, StickerCopy, Swap, SwapId }

// If the server is down at midnight, the exchange is held when it next starts.
pub fn schedule(edit router: http.Router<Text>) {
  router.background(() => jobs.daily(database, "exchange", days.game_zone(), hold))
}

pub fn hold(edit state: State, edit tx: Tx) {
  claim has_same_copies(old state, state)

  (evening, night) = (copy state, days.date_at(tx.now))

  // This finds some only if the server was down on their last night.
  lapse_offers(edit state, night)

  market = state.copies.all_by(it => it.market).to_list()
  bids = market.map(((id, held)) => bid_for(state, id, held))
  found = circles.find(bids)
  for circle in found {
    invariant has_same_copies(old state, state) and only_adds_swaps(old state, state)

    swap_around(edit state, evening, circle.map(at => market[at].0), tx.new_id(), tx.now)
  }

  lapse_offers(edit state, days.date_after(tx.now, 1))
  swaps = found.sum(circle => circle.size)
  tx.log_after_commit("exchange: offers={market.size} swapped={swaps} circles={found.size}")
}

// The same numbered copies exist, so each sticker has as many as it had.
spec fn has_same_copies(before: State, after: State) -> Bool {
  every id: CopyId {
    (after.copies.row(id) is none) == (before.copies.row(id) is none)
  }
}

spec fn only_adds_swaps(before: State, after: State) -> Bool {
  every id: SwapId {
    if before.swaps.row(id) is not none { identical(after.swaps.row(id), before.swaps.row(id)) }
  }
}

fn on_offer(state: State, id: CopyId) -> StickerCopy {
  held = state.copies.get(id) else panic("a copy is never destroyed")
  if held.place is not :offered(_) {
    panic("the exchange only takes offered copies, and each once")
  }

  held
}

// Withdraws the offers whose last night is before this one.
fn lapse_offers(edit state: State, night: Date) {
  claim has_same_copies(old state, state)

  for id in state.copies.all_by(it => it.last_night).before(night).keys() {
    state.copies.put(id, StickerCopy { ..on_offer(state, id), place: :loose })
  }
}

// A collector may have come by a sticker since they wished for it, and then the wish is passed
// over. That also keeps them from trading with themselves.
fn bid_for(state: State, id: CopyId, held: StickerCopy) -> Bid {
  :offered(offer) = held.place else panic("only offered copies are in the market")
  wishes = offer.wishes.filter(wish => not state.has_sticker(held.owner, wish))
  Bid { collector: held.owner, sticker: id.sticker, wishes }
}

// Gives the owner of each copy the next one, and the owner of the last the first.
fn swap_around(edit state: State, evening: State, ids: [CopyId], circle: Str, now: Moment) {
  claim has_same_copies(old state, state) and only_adds_swaps(old state, state)

  night = days.date_at(now)
  before = ids.map(id => on_offer(state, id))
  for position, id in ids {
    (given, receiver) = (on_offer(state, id), before[(position + ids.size - 1) % ids.size])
    (from, to) = (given.owner, receiver.owner)

    // Nobody receives a sticker that they have, so its slot is empty.
    is_pasted = receiver.place is :offered(offer) and offer.paste_on_arrival
    state.copies.put(id, StickerCopy {
      ..given,
      owner: to,
      place: if is_pasted { :pasted } else { :loose },
    })

    if is_pasted {
      bonuses.award_if_finished(edit state, evening, to, id.sticker, night)
    }

    in_return = ids[(position + 1) % ids.size]
    swap = Swap { night, circle, position, from, to, in_return }
    state.swaps.insert((id, now), swap)
  }
}

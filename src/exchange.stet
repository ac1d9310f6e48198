// The exchange at midnight. It's one change, so a crash leaves either every circle swapped or none.
part exchange_facts

import time { Date }
import server/http
import server/jobs
import server/saved_state { Tx }
import ./bonuses
import ./circles { Bid }
import ./days { Midnight }
import ./doubles
import ./offers { max_offers }
import ./state { CopyId, database, Slug, State, StickerCopy, Swap, SwapId }

// If the server is down at midnight, the exchange is held when it next starts.
pub fn schedule(edit router: http.Router<Text>) {
  router.background(() => jobs.daily(database, "exchange", days.game_zone(), hold))
}

// A copy that's in tonight's exchange, as it was in the evening. It's a hand offer or a double.
data Lot { id: CopyId, held: StickerCopy, wishes: List<Slug>, paste_on_arrival: Bool }

pub fn hold(edit state: State, edit tx: Tx) {
  (evening, midnight) = (copy state, days.last_midnight(tx.now))
  lots = lots_for(evening, midnight.date)
  settle_offers(edit state, edit tx, lots, midnight.date)
  award_after_swaps(edit state, evening, lots, midnight)
}

// Swaps around each circle, and lets the offers that have had their last night lapse.
fn settle_offers(edit state: State, edit tx: Tx, lots: [Lot], night: Date) {
  proved require are_lots(state, lots, night)
  claim has_same_copies(old state, state)
  claim is_fair_night(old state, state, tx.now, night)
  claim only_pastes(old state, state, lots)
  claim leaves_last_copies(old state, state)

  // A unique index would refuse the whole night for some changes that broke these.
  claim brings_no_doubles(old state, state)
  claim repays_separately(old state, state, tx.now)

  bids = lots.map(lot => bid_for(state, lot))
  found = circles.find(bids)
  for done, circle in found {
    invariant repays_separately(old state, state, tx.now)
    invariant every id: CopyId {
      if new_owner(old state, state, id) is some(owner) {
        any at in 0..lots.size {
          lots[at].id == id and circles.has_won(bids, found, owner, at)
        }
      }
    }

    invariant only_trades(old state, state, tx.now, night) and only_pastes(old state, state, lots)
    invariant every later in done..found.size {
      every at in found[later] {
        at < lots.size and is_untouched(old state, state, lots[at].id)
      }
    }

    members = circle.map(at => lots[at])
    swap_around(edit state, proof_only(old state), members, tx.new_id(), tx.now, night)
    prove every at in 0..circle.size {
      circles.has_won(bids, found, members[previous(at, circle.size)].held.owner, circle[at])
    } by {
      prove circles.gets(found, circle[previous(at, circle.size)], circle[at])
    }
  }

  lapse_offers(edit state, night)
  proof fair_night_leaves_last_copies(old state, state, tx.now, night)
  swaps = found.sum(circle => circle.size)
  tx.log_after_commit("exchange: offers={lots.size} swapped={swaps} circles={found.size}")
}

// Returns tonight's offers, in the order that each sticker's are traded.
fn lots_for(state: State, night: Date) -> List<Lot> {
  claim are_lots(state, result, night)

  by_hand = hand_offers(state, night)
  listed = doubles.for_night(state, night, by_hand.map(lot => lot.id), max_offers)
  by_list = listed.map(double => Lot {
    id: double.id,
    held: state.copies.get(double.id) else panic("a double is a copy"),
    wishes: double.wishes,
    paste_on_arrival: double.paste_on_arrival,
  })

  by_hand + by_list
}

// Returns tonight's hand offers, with each sticker's oldest first. The market has older ones too,
// if the server was down on their last night.
fn hand_offers(state: State, night: Date) -> List<Lot> {
  claim are_lots(state, result, night)
  claim every lot in result { lot.held.place is :offered(_) }

  // The Map keeps the index's order, and shows the proof that no copy comes twice.
  market = Map.of_pairs(state.copies.all_by(it => it.market).to_list())
  var lots = List<Lot>()
  for id, held in market {
    invariant every lot in lots { not _rest.has(lot.id) }

    if held.place is :offered(offer) and night <= offer.last_night {
      lots.push(Lot { id, held, wishes: offer.wishes, paste_on_arrival: offer.paste_on_arrival })
    }
  }

  lots
}

// A collector may have come by a sticker since they wished for it, and then the wish is passed
// over. That also keeps them from trading with themselves.
fn bid_for(state: State, lot: Lot) -> Bid {
  claim result.collector == lot.held.owner and result.sticker == lot.id.sticker
  claim every wish in result.wishes { would_take(state, lot, wish) }

  wishes = lot.wishes.filter(wish => not state.has_sticker(lot.held.owner, wish))
  Bid { collector: lot.held.owner, sticker: lot.id.sticker, wishes }
}

// Gives the owner of each lot the next one, and the owner of the last the first.
fn swap_around(
  edit state: State,
  evening: ProofOnly<State>,
  lots: [Lot],
  circle: Str,
  now: Moment,
  night: Date,
) {
  proved require are_lots(evening, lots, night) and is_fair_circle(evening, lots)
  proved require every lot in lots { is_untouched(evening, state, lot.id) }
  proved require only_trades(evening, state, now, night) and repays_separately(evening, state, now)
  claim only_trades(evening, state, now, night) and repays_separately(evening, state, now)
  claim every at in 0..lots.size { is_passed_on(state, lots, at, circle, now, night) }
  claim only_touches(old state, state, lots, now)

  for position, lot in lots {
    invariant only_touches(old state, state, lots, now)
    invariant every done in 0..position { is_passed_on(state, lots, done, circle, now, night) }

    receiver = lots[previous(position, lots.size)]
    (from, to) = (lot.held.owner, receiver.held.owner)
    state.copies.put(lot.id, StickerCopy {
      ..lot.held,
      owner: to,
      place: if receiver.paste_on_arrival { :pasted } else { :loose },
    })

    in_return = lots[next(position, lots.size)].id
    state.swaps.insert((lot.id, now), Swap { night, circle, position, from, to, in_return })
  }

  // Nobody would take a sticker that they own, so each lot really changes hands.
  prove every lot in lots { evening.owns(lot.held.owner, lot.id.sticker) }
  prove every at in 0..lots.size { is_traded(evening, state, lots[at].id, now, night) } by {
    prove is_passed_on(state, lots, next(at, lots.size), circle, now, night)
    prove would_take(evening, lots[previous(at, lots.size)], lots[at].id.sticker)
    prove would_take(evening, lots[at], lots[next(at, lots.size)].id.sticker)
  }
}

fn next(at: Size, size: Size) -> Int {
  if at + 1 == size { 0 } else { at + 1 }
}

fn previous(at: Size, size: Size) -> Int {
  if at == 0 { size - 1 } else { at - 1 }
}

// Withdraws the offers that have had their last night.
fn lapse_offers(edit state: State, night: Date) {
  claim every id: CopyId {
    is_untouched(old state, state, id) or has_lapsed(old state, state, id, night)
  }

  for (id, held) in state.copies.all_by(it => it.market).to_list() {
    if held.place is :offered(offer) and offer.last_night <= night {
      state.copies.put(id, StickerCopy { ..held, place: :loose })
    }
  }
}

// Awards the pages that were finished by pasting on arrival.
fn award_after_swaps(edit state: State, evening: State, lots: [Lot], due: Midnight) {
  for done, lot in lots {
    invariant bonuses.only_awards_full_pages(evening, old state, state, due)
    invariant every at in 0..done { is_rewarded(evening, state, lots[at].id) }

    if state.copies.get(lot.id) is some(held) and held.place is :pasted {
      bonuses.award_after_paste(edit state, evening, held.owner, lot.id.sticker, due)
    }
  }
}

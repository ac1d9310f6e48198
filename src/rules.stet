// The rules that are checked after every change, whichever route or job made it. If one is broken,
// nothing is saved. Each `proved require` also has the prover show that no route or job breaks it.
//
// `rules` names them all by subject, since a `proved require` only covers every change if it's
// there. Each one's check is below, under the same heading. A job's `tx.user_id` is "".
part of state

pub State is saved_state.Stored {
  keeps_members = true
  keeps_jobs = true

  fn rules(before: State, after: State, edit tx: Tx) {
    // A new table won't compile until it's listed here. Give it a rule.
    State { sets: _, collectors: _, copies: _, packets: _, swaps: _, awards: _, wants: _ } = after
    today = days.date_at(tx.now)

    // ## Sets
    kept_sets_fixed = tx.keeps_rule(
      "a published set only goes in or out of print, or gains an extra",
      sets_are_fixed(before, after),
    )
    proved require kept_sets_fixed

    kept_needed =
      tx.keeps_rule("a page needs at least one sticker", pages_need_a_sticker(before, after))
    proved require kept_needed

    kept_by_editor =
      tx.keeps_rule("only an editor changes the sets", sets_change_by_editor(before, after, tx))
    proved require kept_by_editor

    // ## Packets
    kept_seeds = tx.keeps_rule("a collector keeps their seed", seeds_are_fixed(before, after))
    proved require kept_seeds

    kept_opened_once = tx.keeps_rule(
      "a packet is opened once, by its collector",
      packets_open_once(before, after, tx),
    )
    proved require kept_opened_once

    kept_own_day = tx.keeps_rule(
      "a packet is opened on its own day",
      packets_open_on_their_day(before, after, today),
    )
    proved require kept_own_day

    // ## Copies
    kept_count = tx.keeps_rule(
      "a copy comes from a packet, and is never destroyed",
      no_copy_is_lost_or_forged(before, after, tx),
    )
    proved require kept_count

    kept_pasted_stay = tx.keeps_rule("a pasted copy never moves", pasted_copies_stay(before, after))
    proved require kept_pasted_stay

    kept_by_owner = tx.keeps_rule(
      "only its owner or a job changes a copy",
      copies_change_by_owner(before, after, tx),
    )
    proved require kept_by_owner

    kept_finders = tx.keeps_rule(
      "a copy keeps its true finder and date",
      finders_are_true(before, after, tx, today),
    )
    proved require kept_finders

    // ## Want lists
    // A list's wishes, `trade_down` and `paste_on_arrival` come under swaps, with a hand offer's.
    kept_own_lists =
      tx.keeps_rule("only its collector changes a want list", lists_are_own(before, after, tx))
    proved require kept_own_lists

    kept_last_copies =
      tx.keeps_rule("a list never takes a last copy", last_copies_stay(before, after))
    proved require kept_last_copies

    kept_doubles = tx.keeps_rule(
      "a list only offers a double that it doesn't keep, until it rests",
      lists_offer_doubles(before, after, tx, today),
    )
    proved require kept_doubles

    // ## Swaps
    kept_fair = tx.keeps_rule(
      "nobody gives up a copy without receiving one that they asked for",
      swaps_are_fair(before, after, tx),
    )
    proved require kept_fair

    kept_offers = tx.keeps_rule(
      "a job only swaps an offered copy, or lets its offer lapse",
      offers_are_followed(before, after, tx, today),
    )
    proved require kept_offers

    kept_records = tx.keeps_rule(
      "a new swap's record is of a move that's being made",
      records_are_true(before, after, tx, today),
    )
    proved require kept_records

    kept_arrivals = tx.keeps_rule(
      "what an offer wins is pasted if it asked, and is otherwise loose",
      arrivals_are_as_asked(before, after),
    )
    proved require kept_arrivals

    kept_no_doubles =
      tx.keeps_rule("nobody receives a sticker that they had", arrivals_are_new(before, after))
    proved require kept_no_doubles

    kept_order = tx.keeps_rule(
      "a swap is repaid by the next one in its circle",
      circles_are_in_order(before, after),
    )
    proved require kept_order

    kept_history = tx.keeps_rule("a swap's record never changes", history_is_fixed(before, after))
    proved require kept_history

    // ## Bonuses
    kept_earned = tx.keeps_rule(
      "a bonus is its set's, and is for a full page",
      bonuses_are_earned(before, after),
    )
    proved require kept_earned

    kept_awarded =
      tx.keeps_rule("a page that's finished gets its bonus", full_pages_earn(before, after))
    proved require kept_awarded

    kept_extras_earn =
      tx.keeps_rule("a page that a new extra finishes gets its bonus", extras_earn(before, after))
    proved require kept_extras_earn

    kept_paid_once =
      tx.keeps_rule("a bonus only changes by being paid", bonuses_are_paid_once(before, after))
    proved require kept_paid_once

    kept_on_time = tx.keeps_rule(
      "a bonus is due at its midnight, and isn't paid before",
      bonuses_are_on_time(before, after, tx, today),
    )
    proved require kept_on_time

    kept_points = tx.keeps_rule(
      "a collector's points are the sum of their paid bonuses",
      points_add_up(before, after),
    )
    proved require kept_points
  }
}

// ## Sets

// A page that gained a sticker would no longer be finished.
fn sets_are_fixed(before: State, after: State) -> Bool {
  after.sets.all_changes(before.sets, (_, was, now) => match (was, now) {
    (none, _) => true
    (some(set), _) =>
      now == StickerSet { ..set, in_print: not set.in_print } or gains_an_extra(set, now)
  })
}

// One of the set's own stickers has become an extra, and nothing else is different.
fn gains_an_extra(was: StickerSet, now: StickerSet?) -> Bool {
  extra = now?.extras.last() else return false
  now == StickerSet { ..was, extras: was.extras + [extra] }
    and was.stickers.any(sticker => sticker.id == extra)
}

// A page that needed nothing would be finished for everyone.
fn pages_need_a_sticker(before: State, after: State) -> Bool {
  after.sets.all_changes(before.sets, (_, was, now) => match now {
    some(set) if was?.extras != set.extras =>
      set.stickers.any(sticker => not set.extras.has(sticker.id))
    else => true
  })
}

fn sets_change_by_editor(before: State, after: State, tx: Tx) -> Bool {
  tx.role >= editor_role or after.sets.all_changes(before.sets, (_, _, _) => false)
}

// ## Packets

fn seeds_are_fixed(before: State, after: State) -> Bool {
  after.collectors.all_changes(before.collectors, (_, was, now) => {
    was is none or was?.seed == now?.seed
  })
}

// A packet's key is its collector and its day, so there can't be two.
fn packets_open_once(before: State, after: State, tx: Tx) -> Bool {
  after.packets.all_changes(before.packets, ((collector, _), was, _) => {
    was is none and collector == tx.user_id
  })
}

fn packets_open_on_their_day(before: State, after: State, today: Date) -> Bool {
  after.packets.all_changes(before.packets, ((_, date), _, _) => date == today)
}

// ## Copies

// A copy's key has its sticker, so this fixes the number of copies of each.
fn no_copy_is_lost_or_forged(before: State, after: State, tx: Tx) -> Bool {
  after.copies.all_changes(before.copies, (id, was, now) => match (was, now) {
    (_, none) => false
    (some(_), some(_)) => true
    (none, some(found)) => {
      key = (tx.user_id, found.found_on)
      found.owner == tx.user_id
        and not before.packets.has(key)
        and after.packets.get(key) is some(packet)
        and packet.has(id)
    }
  })
}

fn pasted_copies_stay(before: State, after: State) -> Bool {
  after.copies.all_old_rows(before.copies, held => held.place is not :pasted)
}

// The rules about lists and swaps say what a job may do with a copy.
fn copies_change_by_owner(before: State, after: State, tx: Tx) -> Bool {
  tx.user_id == "" or after.copies.all_old_rows(before.copies, held => held.owner == tx.user_id)
}

fn finders_are_true(before: State, after: State, tx: Tx, today: Date) -> Bool {
  after.copies.all_changes(before.copies, (_, was, now) => match (was, now) {
    (none, some(found)) => found.finder == tx.user_id and found.found_on == today
    (some(held), some(changed)) =>
      changed.finder == held.finder and changed.found_on == held.found_on
    (_, none) => true
  })
}

// ## Want lists

fn lists_are_own(before: State, after: State, tx: Tx) -> Bool {
  after.wants.all_changes(before.wants, (collector, _, _) => collector == tx.user_id)
}

// Only a want list trades a copy that isn't offered by hand.
fn last_copies_stay(before: State, after: State) -> Bool {
  after.copies.all_changes(before.copies, (id, was, now) => match was {
    some(held) if held.place is :loose and now?.owner != held.owner =>
      after.has_sticker(held.owner, id.sticker)
    else => true
  })
}

// A job may only change a copy that's offered by hand or by a list.
fn lists_offer_doubles(before: State, after: State, tx: Tx, today: Date) -> Bool {
  tx.user_id != "" or after.copies.all_changes(before.copies, (id, was, _) => match was {
    none => true
    some(held) => held.owner == tx.user_id
      or held.place is :offered(_)
      or is_offered_by_list(before, id, held, today)
  })
}

// The copy is a double that isn't in its owner's `keep`, and their list isn't resting.
fn is_offered_by_list(before: State, id: CopyId, held: StickerCopy, night: Date) -> Bool {
  is_allowed = before.wants.read(
    held.owner,
    list => night <= list.last_night and not list.keep.has(id.sticker),
  )
  is_allowed == true and before.double_of(held.owner, id.sticker) == id
}

// ## Swaps

fn swaps_are_fair(before: State, after: State, tx: Tx) -> Bool {
  after.copies.all_changes(before.copies, (id, was, now) => match was {
    none => true
    some(held) => now?.owner == held.owner or is_repaid(before, after, (id, tx.now), held)
  })
}

// Returns whether the owner of a copy that was `given` has just received one that they wished for.
fn is_repaid(before: State, after: State, id: SwapId, given: StickerCopy) -> Bool {
  swap = after.swaps.get(id) else return false
  was_asked_for(before, id.0, given, swap.in_return.sticker)
    and before.copies.get(swap.in_return) is some(was)
    and was.owner != given.owner
    and after.copies.get(swap.in_return)?.owner == given.owner
}

// A double goes for a sticker that's on its list, and is at least as rare unless that trades down.
fn was_asked_for(before: State, id: CopyId, given: StickerCopy, sticker: Str) -> Bool {
  if given.place is :offered(offer) { return offer.wishes.any(wish => wish == sticker) }
  is_allowed = before.wants.read(given.owner, list => {
    list.stickers.any(wish => wish == sticker)
      and (list.trade_down or before.rarity(sticker).weight <= before.rarity(id.sticker).weight)
  })

  is_allowed == true
}

fn offers_are_followed(before: State, after: State, tx: Tx, today: Date) -> Bool {
  after.copies.all_changes(before.copies, (_, was, now) => match (was, now) {
    (some(held), some(changed)) => held.owner == tx.user_id or follows_offer(held, changed, today)
    else => true
  })
}

// An offer can be filled up to its last night, and from that night on it can lapse. A double can
// only be swapped.
fn follows_offer(was: StickerCopy, now: StickerCopy, night: Date) -> Bool {
  :offered(offer) = was.place else return now.owner != was.owner
  if now.owner != was.owner { return night <= offer.last_night }
  now.place is :loose and offer.last_night <= night
}

fn records_are_true(before: State, after: State, tx: Tx, today: Date) -> Bool {
  after.swaps.all_changes(before.swaps, (id, was, now) => match (was, now) {
    (none, some(swap)) =>
      id.1 == tx.now and swap.night == today and has_moved(before, after, id.0, swap)
    else => true
  })
}

fn has_moved(before: State, after: State, moved: CopyId, swap: Swap) -> Bool {
  swap.from != swap.to
    and before.copies.get(moved)?.owner == swap.from
    and after.copies.get(moved)?.owner == swap.to
}

fn arrivals_are_as_asked(before: State, after: State) -> Bool {
  after.swaps.all_changes(before.swaps, ((given, _), was, now) => match (was, now) {
    (none, some(swap)) => has_arrived_as_asked(before, after, given, swap.in_return)
    else => true
  })
}

fn has_arrived_as_asked(before: State, after: State, given: CopyId, received: CopyId) -> Bool {
  held = before.copies.get(given) else return false
  arrived = after.copies.get(received) else return false
  pastes = if held.place is :offered(offer) {
    offer.paste_on_arrival
  } else {
    before.wants.read(held.owner, list => list.paste_on_arrival) else return false
  }

  if pastes { arrived.place is :pasted } else { arrived.place is :loose }
}

fn arrivals_are_new(before: State, after: State) -> Bool {
  after.swaps.all_changes(before.swaps, ((moved, _), was, now) => match (was, now) {
    (none, some(swap)) => not before.has_sticker(swap.to, moved.sticker)
    else => true
  })
}

fn circles_are_in_order(before: State, after: State) -> Bool {
  after.swaps.all_changes(before.swaps, (id, was, now) => match (was, now) {
    (none, some(swap)) =>
      after.swaps.get((swap.in_return, id.1)) is some(next) and is_next_in_circle(swap, next)
    else => true
  })
}

fn is_next_in_circle(swap: Swap, next: Swap) -> Bool {
  next.circle == swap.circle
    and (next.position == swap.position + 1 or (next.position == 0 and swap.position > 0))
}

fn history_is_fixed(before: State, after: State) -> Bool {
  after.swaps.all_old_rows(before.swaps, _ => false)
}

// ## Bonuses

fn bonuses_are_earned(before: State, after: State) -> Bool {
  after.awards.all_changes(before.awards, (id, was, now) => {
    was is not none or (now is some(award) and is_earned(before, after, id, award))
  })
}

fn is_earned(before: State, after: State, id: AwardId, award: Award) -> Bool {
  set = after.sets.get(id.1) else return false
  award.winner == id.0 and award.points == set.bonus and is_full(before, after, award.winner, set)
}

// A page is full without its extras. A pasted copy stays, and `before` is much quicker to search
// after a large change.
fn is_full(before: State, after: State, collector: Str, set: StickerSet) -> Bool {
  set.stickers.all(sticker => {
    set.extras.has(sticker.id)
      or before.has_pasted(collector, sticker.id)
      or after.has_pasted(collector, sticker.id)
  })
}

fn full_pages_earn(before: State, after: State) -> Bool {
  after.copies.all_changes(before.copies, (id, _, now) => match now {
    some(held) if held.place is :pasted => {
      (set_id, set) = after.set_of(id.sticker)
      not is_owed_a_bonus(before, after, held.owner, set_id, set)
    }
    else => true
  })
}

fn is_owed_a_bonus(
  before: State,
  after: State,
  collector: Str,
  set_id: Str,
  set: StickerSet,
) -> Bool {
  not after.awards.has((collector, set_id)) and is_full(before, after, collector, set)
}

// An extra finishes pages without changing any copy.
fn extras_earn(before: State, after: State) -> Bool {
  after.sets.all_changes(before.sets, (id, was, now) => match (was, now) {
    (some(earlier), some(set)) if set.extras != earlier.extras => after.collectors.all()
      .keys()
      .all(collector => not is_owed_a_bonus(before, after, collector, id, set))
    else => true
  })
}

fn bonuses_are_paid_once(before: State, after: State) -> Bool {
  after.awards.all_changes(before.awards, (_, was, now) => match was {
    none => true
    some(award) => now == Award { ..award, due: none }
  })
}

fn bonuses_are_on_time(before: State, after: State, tx: Tx, today: Date) -> Bool {
  after.awards.all_changes(before.awards, ((_, set), was, now) => match (was, now) {
    (some(award), _) => award.due is some(due) and due <= tx.now
    (none, some(award)) => {
      by_day = tx.user_id == award.winner or has_new_extra(before, after, set)
      (by_day and is_due_on(award, days.date_after(tx.now, 1)))
        or (tx.user_id == "" and is_due_on(award, today))
    }
    (none, none) => true
  })
}

fn has_new_extra(before: State, after: State, set_id: Str) -> Bool {
  before.sets.read(set_id, set => set.extras.size)
    != after.sets.read(set_id, set => set.extras.size)
}

fn is_due_on(award: Award, night: Date) -> Bool {
  award.night == night and award.due == days.start_of(night)
}

// This is inline so that the prover follows the totals through the exchange's loops.
inline fn points_add_up(before: State, after: State) -> Bool {
  after.awards.totals_match(
    before.awards,
    key: award => award.winner,
    amount: award => if award.is_paid() { award.points } else { 0 },
    totals: after.collectors,
    totals_before: before.collectors,
    total: collector => collector.points,
  )
}

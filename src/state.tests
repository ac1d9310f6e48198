// These tests break each rule in rules.stet on purpose. The routes never do, so nothing else would
// notice if a rule were weakened or removed.
import settings
import zone { Zone }
import ./calendar { march }

with settings.Given = settings.give(Zone.new_utc())

fn birds() -> StickerSet {
  stickers = ["owl", "wren"].map(id => Sticker { id, name: id, rarity: :common })
  StickerSet { title: "Birds", bonus: 100, stickers }
}

// When each of these changes is made.
fn midnight() -> Moment { march(2).start_of_day() }

fn owl(serial: Int) -> CopyId { CopyId { sticker: "owl", serial } }
fn wren(serial: Int) -> CopyId { CopyId { sticker: "wren", serial } }

fn print_copy(edit state: State, owner: Str, found_on: Date, sticker: Str) -> CopyId {
  id = CopyId { sticker, serial: state.copies_printed(sticker) + 1 }
  state.copies.insert(id, StickerCopy { owner, finder: owner, found_on })
  id
}

fn open_packet(edit state: State, owner: Str, date: Date, sticker: Str) {
  packet = List.filled_by(5, _ => print_copy(edit state, owner, date, sticker))
  state.packets.put((owner, date), packet)
}

fn change_copy(edit state: State, id: CopyId, change: fn(edit StickerCopy)) {
  expect state.copies.update(id, held => change(edit held))
}

fn set_place(edit state: State, id: CopyId, place: Place) {
  change_copy(edit state, id, held => held.place = place)
}

fn put_on_offer(edit state: State, id: CopyId, wish: Slug, last: Int = 31, pastes: Bool = false) {
  offer = Offer { id: "1", wishes: [wish], last_night: march(last), paste_on_arrival: pastes }
  set_place(edit state, id, :offered(offer))
}

fn swap_record(from: Str, to: Str, in_return: CopyId, position: Size = 0) -> Swap {
  Swap { night: march(2), circle: "1", position, from, to, in_return }
}

fn give(edit state: State, id: CopyId, to: Str, in_return: CopyId, position: Size = 0) {
  held = state.copies.get(id) else panic("the sample has it")
  state.copies.put(id, StickerCopy { ..held, owner: to, place: :loose })
  state.swaps.insert((id, midnight()), swap_record(held.owner, to, in_return, position))
}

fn award(points: Bonus, day: Int = 2) -> Award {
  Award { winner: "ann", points, night: march(day), due: march(day).start_of_day() }
}

// Ann has five owls, of which the first is pasted, Bo has five wrens, and Cy has the sixth of each.
// Some are on offer, and Ann has a bonus due now and another tomorrow.
fn sample() -> State {
  var state = State {}
  state.sets.insert("birds", birds())
  state.collectors.insert("ann", Collector { name: "Ann", seed: Seed(1) })
  open_packet(edit state, "ann", march(1), "owl")
  open_packet(edit state, "bo", march(1), "wren")
  change_copy(edit state, owl(1), held => held.place = :pasted)
  put_on_offer(edit state, owl(2), "wren")
  put_on_offer(edit state, wren(2), "owl")
  put_on_offer(edit state, wren(3), "rook")
  put_on_offer(edit state, wren(4), "owl", last: 2, pastes: true)
  put_on_offer(edit state, wren(5), "owl", last: 1)
  put_on_offer(edit state, print_copy(edit state, "cy", march(1), "wren"), "owl")
  _ = print_copy(edit state, "cy", march(1), "owl")
  state.wants.insert("ann", wanting("wren"))
  state.swaps.insert((owl(5), midnight() - 24h), swap_record("bo", "ann", wren(5)))
  state.awards.insert(("ann", "moths"), award(50))
  state.awards.insert(("ann", "bats"), award(50, day: 3))
  state
}

// Returns the rule that refuses this edit of the sample, or "" if it's allowed. Edna is an editor.
fn broken_rule(user_id: Str, make_edit: fn(edit State)) -> Text {
  broken_rule_in(sample(), user_id, make_edit)
}

fn broken_rule_in(before: State, user_id: Str, make_edit: fn(edit State)) -> Text {
  role = if user_id == "edna" { editor_role } else { collector_role }
  var after = copy before, tx = saved_state.fake_tx(user_id, midnight(), role)
  make_edit(edit after)
  saved_state.run_rules(before, after, edit tx)
  if tx.broken_rule is some(rule) { "{rule.text()}" } else { "" }
}

test "a published set only goes in or out of print, or gains an extra" {
  rule = "a published set only goes in or out of print, or gains an extra"
  expect broken_rule("edna", state => state.sets.put("birds", StickerSet { ..birds(), bonus: 1 }))
    == rule
  expect broken_rule("edna", state => state.sets.remove("birds")) == rule

  // The extra isn't in the set, or comes with another change.
  expect broken_rule("edna", state => set_extras(edit state, ["dodo"])) == rule
  expect broken_rule("edna", state => {
    state.sets.put("birds", StickerSet { ..birds(), bonus: 1, extras: ["owl"] })
  }) == rule
}

fn set_extras(edit state: State, extras: List<Slug>) {
  state.sets.put("birds", StickerSet { ..birds(), extras })
}

test "an extra is one for good, and a page needs at least one sticker" {
  var before = sample()
  set_extras(edit before, ["owl"])
  expect broken_rule_in(before, "edna", state => set_extras(edit state, each([], ["wren"])))
    == "a published set only goes in or out of print, or gains an extra"

  rule = "a page needs at least one sticker"
  expect broken_rule_in(before, "edna", state => set_extras(edit state, ["owl", "wren"])) == rule
  expect broken_rule_in(State {}, "edna", state => set_extras(edit state, ["owl", "wren"])) == rule
}

test "only an editor changes the sets" {
  retired = StickerSet { ..birds(), in_print: false }
  expect broken_rule("edna", state => state.sets.put("birds", retired)) == ""
  expect broken_rule("ann", state => state.sets.put("birds", retired))
    == "only an editor changes the sets"

  expect broken_rule("edna", state => set_extras(edit state, ["owl"])) == ""
  expect broken_rule(each("ann", ""), state => set_extras(edit state, ["owl"]))
    == "only an editor changes the sets"
}

test "a collector keeps their seed" {
  reseeded = Collector { name: "Ann", seed: Seed(2) }
  expect broken_rule("ann", state => state.collectors.put("ann", reseeded))
    == "a collector keeps their seed"
}

test "a packet is opened once, by its collector" {
  rule = "a packet is opened once, by its collector"
  expect broken_rule("ann", state => open_packet(edit state, "ann", march(2), "owl")) == ""
  expect broken_rule("ann", state => open_packet(edit state, "ann", march(1), "owl")) == rule
  expect broken_rule("bo", state => open_packet(edit state, "ann", march(2), "owl")) == rule
  expect broken_rule("ann", state => state.packets.remove(("ann", march(1)))) == rule
}

test "a packet is opened on its own day" {
  date = each(Date.of(2027, 2, 28), march(3)) else panic("they're dates")
  expect broken_rule("ann", state => open_packet(edit state, "ann", date, "owl"))
    == "a packet is opened on its own day"
}

fn wanting(sticker: Slug) -> WantList {
  WantList { written: sticker, stickers: [sticker], last_night: march(2) }
}

test "only its collector changes a want list" {
  by = each("ann", "bo", "edna", "")
  rule = if by == "ann" { "" } else { "only its collector changes a want list" }
  expect broken_rule(by, state => state.wants.put("ann", wanting("rook"))) == rule
  expect broken_rule(by, state => state.wants.remove("ann")) == rule
  expect broken_rule(by, state => state.wants.put("dee", wanting("rook")))
    == "only its collector changes a want list"
}

test "a copy comes from a packet, and is never destroyed" {
  rule = "a copy comes from a packet, and is never destroyed"
  expect broken_rule("ann", state => state.copies.remove(owl(5))) == rule
  expect broken_rule(each("ann", ""), state => {
    _ = print_copy(edit state, "ann", march(1), "owl")
  }) == rule

  expect broken_rule("ann", state => {
    open_packet(edit state, "ann", march(2), "owl")
    _ = print_copy(edit state, "ann", march(2), "owl")
  }) == rule
}

test "a pasted copy never moves" {
  (rule, by) = ("a pasted copy never moves", each("ann", ""))
  expect broken_rule(by, state => change_copy(edit state, owl(1), held => held.place = :loose))
    == rule
  expect broken_rule(by, state => change_copy(edit state, owl(1), held => held.owner = "bo"))
    == rule
}

test "only its owner or a job changes a copy" {
  rule = "only its owner or a job changes a copy"
  expect broken_rule("bo", state => change_copy(edit state, owl(2), held => held.place = :loose))
    == rule
  expect broken_rule("bo", state => change_copy(edit state, wren(1), held => held.place = :pasted))
    == ""
  expect broken_rule("ann", state => set_place(edit state, wren(1), :pasted)) == rule
}

fn trade(edit state: State, anns: CopyId, bos: CopyId) {
  give(edit state, anns, "bo", in_return: bos)
  give(edit state, bos, "ann", in_return: anns, position: 1)
}

test "nobody gives up a copy without receiving one that they asked for" {
  rule = "nobody gives up a copy without receiving one that they asked for"
  expect broken_rule("", state => trade(edit state, owl(2), wren(2))) == ""

  // Bo asked for a rook, Ann's wren never arrives, and Ann makes a gift.
  expect broken_rule("", state => trade(edit state, owl(2), wren(3))) == rule
  expect broken_rule("", state => give(edit state, owl(2), "bo", in_return: wren(2))) == rule
  expect broken_rule("ann", state => change_copy(edit state, owl(3), held => held.owner = "bo"))
    == rule
}

test "a job only swaps an offered copy, or lets its offer lapse" {
  rule = "a job only swaps an offered copy, or lets its offer lapse"
  expect broken_rule("", state => put_on_offer(edit state, wren(4), "rook", last: 2)) == rule
  expect broken_rule("", state => set_place(edit state, wren(each(2, 4)), :pasted)) == rule

  // The last night is still to come, is tonight, and was yesterday.
  expect broken_rule("", state => set_place(edit state, wren(2), :loose)) == rule
  expect broken_rule("", state => set_place(edit state, wren(4), :loose)) == ""
  expect broken_rule("", state => set_place(edit state, wren(5), :loose)) == ""
  expect broken_rule("", state => trade(edit state, owl(2), wren(5))) == rule
}

test "what an offer wins is pasted if it asked, and is otherwise loose" {
  rule = "what an offer wins is pasted if it asked, and is otherwise loose"
  (has_asked, is_pasted) = (each(false, true), each(false, true))
  expect broken_rule("", state => {
    trade(edit state, owl(2), wren(if has_asked { 4 } else { 2 }))
    if is_pasted { set_place(edit state, owl(2), :pasted) }
  }) == if is_pasted == has_asked { "" } else { rule }

  expect broken_rule("", state => {
    trade(edit state, owl(2), wren(2))
    put_on_offer(edit state, owl(2), "wren")
  }) == rule
}

test "nobody receives a sticker that they had" {
  expect broken_rule("", state => {
    give(edit state, owl(2), "cy", in_return: wren(6))
    give(edit state, wren(6), "ann", in_return: owl(2), position: 1)
  }) == "nobody receives a sticker that they had"
}

// Returns the rule that refuses a trade of one of Ann's owls for Bo's second wren, once the sample
// has been prepared. Her list asks for a wren, and has its last night tonight.
fn broken_by_double(serial: Int, prepare: fn(edit State)) -> Text {
  var evening = sample()
  prepare(edit evening)
  broken_rule_in(evening, "", state => trade(edit state, owl(serial), wren(2)))
}

fn change_list(edit state: State, change: fn(edit WantList)) {
  expect state.wants.update("ann", list => change(edit list))
}

test "a list only offers a double that it doesn't keep, until it rests" {
  rule = "a list only offers a double that it doesn't keep, until it rests"
  expect broken_by_double(5, _ => {}) == ""
  expect broken_by_double(4, _ => {}) == rule
  expect broken_by_double(5, state => state.wants.remove("ann")) == rule
  expect broken_by_double(5, state => change_list(edit state, list => list.keep = ["owl"])) == rule
  expect broken_by_double(5, state => change_list(edit state, list => list.last_night = march(1)))
    == rule

  // All her other owls are offered by hand.
  expect broken_by_double(5, state => {
    for serial in 1..=4 { put_on_offer(edit state, owl(serial), "wren") }
  }) == rule

  // Bo has no list.
  expect broken_rule("", state => set_place(edit state, wren(1), :pasted)) == rule

  expect broken_rule("bo", state => trade(edit state, owl(5), wren(2)))
    == "only its owner or a job changes a copy"
  expect broken_rule("", state => put_on_offer(edit state, owl(5), "wren"))
    == "a job only swaps an offered copy, or lets its offer lapse"
}

test "a list never takes a last copy" {
  var evening = sample()
  for serial in [1, 3, 4] { evening.copies.remove(owl(serial)) }

  // Her only other owl goes to Cy, by her hand offer.
  expect broken_rule_in(evening, "", state => {
    trade(edit state, owl(5), wren(2))
    give(edit state, owl(2), "cy", in_return: wren(6))
  }) == "a list never takes a last copy"
}

test "a double goes for a listed sticker, which is as rare unless the list trades down" {
  rule = "nobody gives up a copy without receiving one that they asked for"
  expect broken_by_double(5, state => state.wants.put("ann", wanting("rook"))) == rule

  (rare_one, trades_down) = (each(0, 1), each(false, true))
  expect broken_by_double(5, state => {
    expect state.sets.update("birds", set => set.stickers[rare_one].rarity = :rare)
    change_list(edit state, list => list.trade_down = trades_down)
  }) == if rare_one == 0 and not trades_down { rule } else { "" }
}

test "what a double wins is pasted if its list asked, and is otherwise loose" {
  (has_asked, is_pasted) = (each(false, true), each(false, true))
  var evening = sample()
  change_list(edit evening, list => list.paste_on_arrival = has_asked)
  evening.awards.insert(("ann", "birds"), award(100))
  expect broken_rule_in(evening, "", state => {
    trade(edit state, owl(5), wren(2))
    if is_pasted { set_place(edit state, wren(2), :pasted) }
  })
    == if is_pasted == has_asked {
      ""
    } else {
      "what an offer wins is pasted if it asked, and is otherwise loose"
    }
}

test "one copy can't repay two" {
  expect sample().swaps.has_conflict((owl(4), midnight() - 24h), swap_record("bo", "ann", wren(5)))
}

// Returns the rule that refuses a fair trade, if the record of Ann's half is altered like this.
fn broken_by_record(alter: fn(edit Swap)) -> Text {
  broken_rule("", state => {
    trade(edit state, owl(2), wren(2))
    expect state.swaps.update((owl(2), midnight()), swap => alter(edit swap))
  })
}

test "a new swap's record is of a move that's being made" {
  rule = "a new swap's record is of a move that's being made"
  expect broken_by_record(swap => swap.from = "cy") == rule
  expect broken_by_record(swap => swap.to = "cy") == rule
  expect broken_by_record(swap => swap.night = march(3)) == rule

  // The copy stays where it is, or doesn't exist.
  (id, record) = (owl(each(3, 9)), swap_record("ann", each("ann", "bo"), wren(2)))
  expect broken_rule("", state => state.swaps.insert((id, midnight()), record)) == rule

  // A real move is recorded a second time.
  expect broken_rule("", state => {
    trade(edit state, owl(2), wren(2))
    state.swaps.insert((owl(2), midnight() + 1h), swap_record("ann", "bo", wren(2)))
  }) == rule
}

test "a swap is repaid by the next one in its circle" {
  rule = "a swap is repaid by the next one in its circle"
  expect broken_by_record(swap => swap.circle = "2") == rule
  expect broken_by_record(swap => swap.position = each(1, 2)) == rule
}

test "a copy keeps its true finder and date" {
  rule = "a copy keeps its true finder and date"
  expect broken_rule(
    "ann",
    state => change_copy(edit state, owl(3), held => held.found_on = march(2)),
  ) == rule

  // The seventh owl is in the packet that's being opened.
  expect broken_rule("ann", state => {
    open_packet(edit state, "ann", march(2), "owl")
    change_copy(edit state, owl(each(3, 7)), held => held.finder = "bo")
  }) == rule

  expect broken_rule("", state => {
    trade(edit state, owl(2), wren(2))
    change_copy(edit state, owl(2), held => held.finder = "bo")
  }) == rule
}

test "a swap's record never changes" {
  expect broken_rule("", state => state.swaps.remove((owl(5), midnight() - 24h)))
    == "a swap's record never changes"
}

// Returns the rule that refuses this award, when Ann finishes her page of birds by day.
fn broken_by_award(given: Award?) -> Text {
  broken_rule("ann", state => {
    open_packet(edit state, "ann", march(2), "wren")
    set_place(edit state, wren(7), :pasted)
    if given is some(bonus) { state.awards.insert(("ann", "birds"), bonus) }
  })
}

test "a bonus is its set's, and is for a full page" {
  rule = "a bonus is its set's, and is for a full page"
  expect broken_rule("ann", state => state.awards.insert(("ann", "birds"), award(100))) == rule

  points = each(100, 101)
  expect broken_by_award(award(points, day: 3)) == if points == 100 { "" } else { rule }
}

test "a page that's finished gets its bonus" {
  expect broken_by_award(none) == "a page that's finished gets its bonus"
}

// Returns the rule that refuses this award, when the editor makes an extra. Ann has pasted an owl.
fn broken_by_extra(extra: Slug, given: Award?) -> Text {
  broken_rule("edna", state => {
    set_extras(edit state, [extra])
    if given is some(bonus) { state.awards.insert(("ann", "birds"), bonus) }
  })
}

test "a page that a new extra finishes gets its bonus, at the next midnight" {
  expect broken_by_extra("wren", award(100, day: 3)) == ""
  expect broken_by_extra("wren", none) == "a page that a new extra finishes gets its bonus"
  expect broken_by_extra("wren", award(100, day: each(2, 4)))
    == "a bonus is due at its midnight, and isn't paid before"

  // A pasted extra doesn't stand in for a sticker that's needed.
  expect broken_by_extra("owl", award(100, day: 3))
    == "a bonus is its set's, and is for a full page"
}

test "a page that's pasted but for its extras gets its bonus" {
  var before = sample()
  set_extras(edit before, ["owl"])
  expect broken_rule_in(before, "bo", state => set_place(edit state, wren(1), :pasted))
    == "a page that's finished gets its bonus"
}

test "an editor only awards another's page by making an extra" {
  var before = sample()
  set_extras(edit before, ["wren"])
  expect broken_rule_in(
    before,
    "edna",
    state => state.awards.insert(("ann", "birds"), award(100, day: 3)),
  ) == "a bonus is due at its midnight, and isn't paid before"
}

test "a bonus is due at its midnight, and isn't paid before" {
  rule = "a bonus is due at its midnight, and isn't paid before"
  expect broken_by_award(award(100, day: each(2, 4))) == rule
  expect broken_by_award(Award { ..award(100, day: 3), due: midnight() }) == rule
  expect broken_by_award(Award { ..award(100, day: 3), due: none }) == rule
  expect broken_rule("", state => {
    state.awards.put(("ann", "bats"), Award { ..award(50, day: 3), due: none })
    state.collectors.put("ann", Collector { ..state.collector("ann"), points: 50 })
  }) == rule
}

test "a bonus only changes by being paid" {
  rule = "a bonus only changes by being paid"
  expect broken_rule("", state => state.awards.remove(("ann", "moths"))) == rule
  expect broken_rule("", state => state.awards.put(("ann", "moths"), award(60))) == rule
}

test "a collector's points are the sum of their paid bonuses" {
  points = each(0, 50, 100)
  expect broken_rule("", state => {
    state.awards.put(("ann", "moths"), Award { ..award(50), due: none })
    state.collectors.put("ann", Collector { ..state.collector("ann"), points })
  }) == if points == 50 { "" } else { "a collector's points are the sum of their paid bonuses" }
}

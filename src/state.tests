// These tests break each rule in rules.stet on purpose. The routes never do, so nothing else would
// notice if a rule were weakened or removed.

fn birds() -> StickerSet {
  stickers = ["owl", "wren"].map(id => Sticker { id, name: id, rarity: :common })
  StickerSet { title: "Birds", bonus: 100, stickers }
}

fn sample() -> State {
  var state = State {}
  state.sets.insert("birds", birds())
  state
}

// Returns the rule that refuses this edit of the sample, or "" if it's allowed. Edna is an editor.
fn broken_rule(user_id: Str, make_edit: fn(edit State)) -> Text {
  before = sample()
  role = if user_id == "edna" { editor_role } else { 0 }
  var after = copy before, tx = saved_state.fake_tx(user_id, Moment.epoch(), role)
  make_edit(edit after)
  saved_state.run_rules(before, after, edit tx)
  if tx.broken_rule is some(rule) { "{rule.text()}" } else { "" }
}

test "a published set only goes in or out of print" {
  rule = "a published set only goes in or out of print"
  expect broken_rule("edna", state => state.sets.put("birds", StickerSet { ..birds(), bonus: 1 }))
    == rule
  expect broken_rule("edna", state => state.sets.remove("birds")) == rule
}

test "only an editor changes the sets" {
  retired = StickerSet { ..birds(), in_print: false }
  expect broken_rule("edna", state => state.sets.put("birds", retired)) == ""
  expect broken_rule("ann", state => state.sets.put("birds", retired))
    == "only an editor changes the sets"
}

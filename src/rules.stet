// The rules that are checked after every change, whichever route or job made it. If one is broken,
// nothing is saved. Each `proved require` also has the prover show that no route or job breaks it.
part of state

pub State is saved_state.Stored {
  keeps_members = true

  fn rules(before: State, after: State, edit tx: Tx) {
    // A new table won't compile until it's listed here. Give it a rule.
    State { sets } = after

    // A page that gained a sticker would no longer be finished.
    sets_are_fixed = sets.all_changes(before.sets, (_, was, now) => match (was, now) {
      (none, _) => true
      (some(set), _) => now == StickerSet { ..set, in_print: not set.in_print }
    })

    kept_sets_fixed = tx.keeps_rule("a published set only goes in or out of print", sets_are_fixed)
    proved require kept_sets_fixed

    by_editor = tx.role >= editor_role or sets.all_changes(before.sets, (_, _, _) => false)
    tx.guard_rule("only an editor changes the sets", by_editor)
  }
}

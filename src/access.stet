// Who may do what with a copy. The swap is played in the open, so any collector may look at one.
import error
import server/saved_state { Tx }
import ./state { CopyId, State, StickerCopy }

// Returns a copy that the change's caller may paste or offer.
pub fn own_spare(state: State, tx: Tx, id: CopyId) -> StickerCopy {
  held = error.found(state.copies.get(id))
  if held.owner != tx.user_id {
    fail error.forbidden("That copy isn't yours.", code: "not_yours")
  }

  if held.place is :pasted {
    fail error.conflict("That copy is in your album.", code: "pasted")
  }

  held
}

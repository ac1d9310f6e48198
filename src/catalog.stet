// The sets of stickers, which an editor defines.
import error
import json { Json }
import server/http { Created, Reply, Request, Response, Staff }
import server/verbs { Verbs }
import ./state { Bonus, database, Slug, Sticker, StickerSet, Stickers, Title }

// Opening a packet reads every set.
const max_sets = 500

pub fn add_routes(edit router: http.Router<Text>) { router.write("POST /sets", publish) }

data NewSet is Json { id: Slug, title: Title, bonus: Bonus, stickers: Stickers }
data SetView is Json { id: Text, title: Text, bonus: Int, in_print: Bool, stickers: List<Sticker> }

fn view(id: Str, set: StickerSet) -> SetView {
  SetView { id, title: set.title, bonus: set.bonus, in_print: set.in_print, stickers: set.stickers }
}

fn publish(editor: Staff<Text>, request: Request, new: NewSet) -> Response {
  if Set.of(new.stickers.map(sticker => sticker.id)).size < new.stickers.size {
    fail error.bad_request("Two stickers have the same id.", code: "repeated_sticker")
  }

  database.write(request, editor, (state, _) => {
    set = StickerSet { title: new.title, bonus: new.bonus, stickers: new.stickers }
    if state.sets.has(new.id) {
      fail error.conflict("A set has that id.", code: "set_exists")
    }

    if state.sets.has_conflict(new.id, set) {
      fail error.conflict("Another set has a sticker with that id.", code: "sticker_exists")
    }

    if state.sets.size() >= max_sets {
      fail error.conflict("There can be at most {max_sets} sets.", code: "too_many_sets")
    }

    state.sets.insert(new.id, set)
    Created(view(new.id, set)).respond()
  })
}

// The sets of stickers, which an editor defines.
import error
import json { Json }
import server/http { Created, Reply, Request, Response, SignedIn, Staff }
import server/verbs { Verbs }
import ./bonuses
import ./days
import ./paging { Paged, paged, PageQuery }
import ./state { Bonus, database, Slug, Sticker, StickerSet, Stickers, Title }
import ./writes

// Opening a packet reads every set.
const max_sets = 500

pub fn add_routes(edit router: http.Router<Text>) {
  router.read("GET /sets", list)
  router.read("GET /sets/:id", show)
  writes.add(edit router, "POST /sets", publish)
  writes.add(edit router, "PATCH /sets/:id", set_in_print)

  // This looks at every collector's page in one change, so it gets the most CPU time that a request
  // can have. Awarding 400,000 of them also takes more than a request's usual 256 MB.
  limits = http.Options { cpu: 60s, memory: 512 << 20 }
  writes.add(edit router, "PUT /sets/:id/extras/:sticker", make_extra, limits)
}

data NewSet is Json { id: Slug, title: Title, bonus: Bonus, stickers: Stickers }

data SetView is Json {
  id: Text,
  title: Text,
  bonus: Int,
  in_print: Bool,
  stickers: List<Sticker>,
  extras: List<Slug>,
}

fn view(id: Str, set: StickerSet) -> SetView {
  SetView {
    id,
    title: set.title,
    bonus: set.bonus,
    in_print: set.in_print,
    stickers: set.stickers,
    extras: set.extras_in_order(),
  }
}

fn list(_: SignedIn<Text>, request: Request, query: PageQuery) -> Paged<SetView> {
  database.read(request, state => {
    paged(state.sets.all().page(query.from, query.limit, (id, set) => view(id, set)))
  })
}

fn show(_: SignedIn<Text>, id: Str) -> SetView {
  view(id, error.found(database.state().sets.get(id)))
}

fn publish(editor: Staff<Text>, request: Request, new: NewSet) -> Response {
  if Set.of(new.stickers.map(sticker => sticker.id)).size < new.stickers.size {
    fail error.bad_request("Two stickers have the same id.", code: "repeated_sticker")
  }

  database.write(request, editor, (state, _) => {
    set = StickerSet { title: new.title, bonus: new.bonus, stickers: new.stickers }
    if state.sets.has(new.id) {
      fail error.conflict("A set has that id.", code: "set_exists")
    }

    if state.sets.has_conflict(new.id, set) {
      fail error.conflict("Another set has a sticker with that id.", code: "sticker_exists")
    }

    if state.sets.size() >= max_sets {
      fail error.conflict("There can be at most {max_sets} sets.", code: "too_many_sets")
    }

    state.sets.insert(new.id, set)
    Created(view(new.id, set)).respond()
  })
}

data Printing is Json { in_print: Bool }

fn set_in_print(editor: Staff<Text>, request: Request, id: Str, printing: Printing) -> Response {
  database.write(request, editor, (state, _) => {
    var set = error.found(state.sets.get(id))
    set.in_print = printing.in_print
    state.sets.put(id, set)
    http.json_of(200, view(id, set))
  })
}

// Asking again changes nothing.
fn make_extra(editor: Staff<Text>, request: Request, id: Str, sticker: Str) -> Response {
  database.write(request, editor, (state, tx) => {
    var set = error.found(state.sets.get(id))
    extra = error.found(set.stickers.first_where(each => each.id == sticker)?.id)
    if set.needs(extra) {
      set.extras.push(extra)
      if not set.stickers.any(each => set.needs(each.id)) {
        fail error.conflict("A page must need at least one sticker.", code: "last_needed")
      }

      state.sets.put(id, set)
      bonuses.award_after_extra(edit state, id, set, days.next_midnight(tx.now))
    }

    http.json_of(200, view(id, set))
  })
}

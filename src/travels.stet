// Where each numbered copy has been, and the circles that carried it.
import error
import json { Json }
import time { Date }
import server/http { Request, SignedIn }
import server/verbs { Verbs }
import ./paging { Paged, paged, PageQuery }
import ./state { CopyId, database }
import ./views { Card, OfferView, SwapView }

pub fn add_routes(edit router: http.Router<Text>) {
  router.read("GET /copies/:sticker/:serial", show_copy)
  router.read("GET /circles/:id", show_circle)
}

data CopyView is Json {
  card: Card,
  owner: Text,
  is_pasted: Bool,
  offer: OfferView?,
  found_by: Text,
  found_on: Date,
  travels: Paged<SwapView>,  // oldest first
}

fn show_copy(
  _: SignedIn<Text>,
  request: Request,
  sticker: Str,
  serial: Int,
  query: PageQuery,
) -> CopyView {
  database.read(request, state => {
    id = CopyId { sticker, serial }
    held = error.found(state.copies.get(id))
    travels = state.swaps
      .all_by(it => it.travels)
      .under(id)
      .page(query.from, query.limit, (_, swap) => views.swap(state, id, swap))
    CopyView {
      card: views.card(state, id),
      owner: state.collector(held.owner).name,
      is_pasted: held.place is :pasted,
      offer: views.offer(held),
      found_by: state.collector(held.finder).name,
      found_on: held.found_on,
      travels: paged(travels),
    }
  })
}

// Lists the swaps in order around the circle.
fn show_circle(_: SignedIn<Text>, request: Request, id: Str, query: PageQuery) -> Paged<SwapView> {
  database.read(request, state => {
    if state.swaps.count_by(it => it.circle, (id, 0)) == 0 { fail error.not_found() }
    swaps = state.swaps.all_by(it => it.circle).under(id)
    paged(swaps.page(query.from, query.limit, ((moved, _), swap) => views.swap(state, moved, swap)))
  })
}

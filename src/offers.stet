// Offers of spares, which wait in the open for the exchange at midnight.
import error
import format
import json { Json }
import server/http { Request, Response, SignedIn }
import server/verbs { Verbs }
import ./access
import ./days
import ./paging { Paged, paged, PageQuery }
import ./state { CopyId, database, Offer, State, StickerCopy, Wishes }
import ./views { Card, OfferView }
import ./writes

// A want list's doubles fill the places that are left.
pub const max_offers_each = 30

// A night's exchange is saved as one change, so this keeps it well inside a minute.
pub const max_offers = 50_000

// Offers lapse, so that those of collectors who have stopped playing don't fill the exchange.
const nights_on_offer = 30

pub fn add_routes(edit router: http.Router<Text>) {
  router.read("GET /offers", list)
  writes.add(edit router, "PUT /copies/:sticker/:serial/offer", place)
  writes.add(edit router, "DELETE /copies/:sticker/:serial/offer", withdraw)
}

data Listing is Json { card: Card, owner: Text, offer: OfferView }

fn listing(state: State, id: CopyId, held: StickerCopy) -> Listing {
  Listing {
    card: views.card(state, id),
    owner: state.collector(held.owner).name,
    offer: views.offer(held) else panic("the copy is on offer"),
  }
}

data Search is http.Query { sticker: Text? = none, page: format.Flat<PageQuery> }

// Lists each sticker's offers in the order that the exchange takes them.
fn list(_: SignedIn<Text>, request: Request, search: Search) -> Paged<Listing> {
  database.read(request, state => {
    all = state.copies.all_by(it => it.market)
    found = if search.sticker is some(sticker) { all.under(sticker) } else { all }
    query = search.page.value
    paged(found.page(query.from, query.limit, (id, held) => listing(state, id, held)))
  })
}

data NewOffer is Json { wishes: Wishes, paste_on_arrival: Bool = false }

// This replaces any offer of the same copy, and goes to the back of its sticker's queue.
fn place(
  caller: SignedIn<Text>,
  request: Request,
  sticker: Str,
  serial: Int,
  new: NewOffer,
) -> Response {
  database.write(request, caller, (state, tx) => {
    id = CopyId { sticker, serial }
    var held = access.own_spare(state, tx, id)
    check_wishes(state, held.owner, new.wishes)
    if held.place is :loose { check_room(state, held.owner) }

    held.place = :offered(Offer {
      id: tx.new_id(),
      wishes: new.wishes,
      last_night: days.date_after(tx.now, nights_on_offer),
      paste_on_arrival: new.paste_on_arrival,
    })

    state.copies.put(id, held)
    http.json_of(200, listing(state, id, held))
  })
}

fn check_wishes(state: State, collector: Str, wishes: Wishes) {
  if Set.of(wishes).size < wishes.size {
    fail error.bad_request("Two wishes are for the same sticker.", code: "repeated_wish")
  }

  for at, wish in wishes {
    if not state.is_published(wish) {
      fail error.bad_request("Wish {at + 1} isn't a sticker's id.", code: "unknown_sticker")
    }

    if state.has_sticker(collector, wish) {
      fail error.conflict("Wish {at + 1} is for a sticker that you have.", code: "already_owned")
    }
  }
}

fn check_room(state: State, collector: Str) {
  if state.copies.count_by(it => it.offered_by, collector) >= max_offers_each {
    fail error.conflict("You can offer {max_offers_each} spares at once.", code: "too_many_offers")
  }

  if state.copies.all_by(it => it.market).count() >= max_offers {
    fail error.conflict("Tonight's exchange is full.", code: "exchange_full")
  }
}

fn withdraw(caller: SignedIn<Text>, request: Request, sticker: Str, serial: Int) -> Response {
  database.write(request, caller, (state, tx) => {
    id = CopyId { sticker, serial }
    held = access.own_spare(state, tx, id)
    state.copies.put(id, StickerCopy { ..held, place: :loose })
    http.empty(204)
  })
}

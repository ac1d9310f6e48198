// A collector's album, which has a page for each set, and the spares that aren't pasted into it.
import error
import json { Json }
import server/http { Request, Response, SignedIn }
import server/verbs { Verbs }
import ./access
import ./bonuses
import ./days
import ./paging { Paged, paged, PageQuery }
import ./state { CopyId, database, Rarity, Slug, State, StickerCopy, StickerSet }
import ./views { Card, OfferView }
import ./writes

pub fn add_routes(edit router: http.Router<Text>) {
  router.read("GET /album", list_pages)
  router.read("GET /album/:set", show_page)
  router.read("GET /spares", list_spares)
  writes.add(edit router, "POST /copies/:sticker/:serial/paste", paste_spare)
}

// `serial` is the number of the copy that's pasted there.
data Slot { sticker: Text, name: Text, rarity: Rarity, serial: Int? }
Slot is Json { writes_null = true }

type BonusStatus = unearned | due | paid

data PageView is Json {
  set: Text,
  title: Text,
  bonus: Int,
  bonus_status: BonusStatus,
  missing: Int,  // the empty slots that aren't extras
  slots: List<Slot>,
  extras: List<Slug>,
}

fn page_view(state: State, collector: Str, set_id: Str, set: StickerSet) -> PageView {
  slots = set.stickers.map(sticker => Slot {
    sticker: sticker.id,
    name: sticker.name,
    rarity: sticker.rarity,
    serial: state.pasted_copy(collector, sticker.id)?.serial,
  })

  PageView {
    set: set_id,
    title: set.title,
    bonus: set.bonus,
    bonus_status: match state.awards.get((collector, set_id)) {
      none => :unearned
      some(award) => if award.is_paid() { :paid } else { :due }
    },
    missing: slots.count(slot => slot.serial is none and set.needs(slot.sticker)),
    slots,
    extras: set.extras_in_order(),
  }
}

fn list_pages(caller: SignedIn<Text>, request: Request, query: PageQuery) -> Paged<PageView> {
  database.read(request, state => {
    paged(
      state.sets.all()
        .page(query.from, query.limit, (id, set) => page_view(state, caller.id, id, set))
    )
  })
}

fn show_page(caller: SignedIn<Text>, request: Request, set: Str) -> PageView {
  database.read(
    request,
    state => page_view(state, caller.id, set, error.found(state.sets.get(set))),
  )
}

data SpareView is Json { card: Card, fills_a_gap: Bool, offer: OfferView? }

fn list_spares(caller: SignedIn<Text>, request: Request, query: PageQuery) -> Paged<SpareView> {
  database.read(request, state => {
    spares = state.copies.all_with_key(it => it.spare_of, caller.id)
    paged(spares.page(query.from, query.limit, (id, held) => SpareView {
      card: views.card(state, id),
      fills_a_gap: state.pasted_copy(caller.id, id.sticker) is none,
      offer: views.offer(held),
    }))
  })
}

// Pasting a spare withdraws any offer of it.
fn paste_spare(caller: SignedIn<Text>, request: Request, sticker: Str, serial: Int) -> Response {
  database.write(request, caller, (state, tx) => {
    id = CopyId { sticker, serial }
    held = access.own_spare(state, tx, id)
    if state.has_pasted(held.owner, sticker) {
      fail error.conflict("Your album has that sticker.", code: "slot_filled")
    }

    earlier = copy state
    state.copies.put(id, StickerCopy { ..held, place: :pasted })
    bonuses.award_after_paste(edit state, earlier, held.owner, sticker, days.next_midnight(tx.now))

    (set_id, set) = state.set_of(sticker)
    http.json_of(200, page_view(state, held.owner, set_id, set))
  })
}

// A collector's want list, which only they can see or change.
import error
import json { Json }
import time { Date }
import server/http { Request, Response, SignedIn }
import server/verbs { Verbs }
import ./days
import ./doubles
import ./state { database, Kept, Ranking, Slug, State, WantList }
import ./views { Card }
import ./writes

// A list then rests, so that those of collectors who have stopped playing don't fill the exchange.
const nights_awake = 30

pub fn add_routes(edit router: http.Router<Text>) {
  router.read("GET /wants", show)
  writes.add(edit router, "PUT /wants", save)
  writes.add(edit router, "DELETE /wants", remove)
}

data ListView is Json {
  wishes: List<Text>,
  keep: List<Text>,
  trade_down: Bool,
  paste_on_arrival: Bool,
  last_night: Date,
  missing: List<Slug>,
  doubles: List<Card>,  // what the coming midnight would offer
}

fn view(state: State, collector: Str, list: WantList, now: Moment) -> ListView {
  offered = doubles.of_list(state, collector, list, days.date_after(now, 1))
  ListView {
    wishes: list.written.words().map(wish => Text(wish)),
    keep: list.keep,
    trade_down: list.trade_down,
    paste_on_arrival: list.paste_on_arrival,
    last_night: list.last_night,
    missing: doubles.missing(state, collector, list),
    doubles: offered.map(id => views.card(state, id)),
  }
}

fn show(caller: SignedIn<Text>, request: Request) -> ListView {
  now = Clock.now()
  database.read(request, state => {
    view(state, caller.id, error.found(state.wants.get(caller.id)), now)
  })
}

data NewList is Json {
  wishes: List<Text>,
  keep: Kept = [],
  trade_down: Bool = false,
  paste_on_arrival: Bool = false,
}

fn save(caller: SignedIn<Text>, request: Request, new: NewList) -> Response {
  database.write(request, caller, (state, tx) => {
    for at, id in new.keep {
      if published(state, id) is none { fail unknown("keep", at) }
    }

    list = WantList {
      written: new.wishes.join(" "),
      stickers: spell_out(state, new.wishes),
      keep: new.keep,
      trade_down: new.trade_down,
      paste_on_arrival: new.paste_on_arrival,
      last_night: days.date_after(tx.now, nights_awake),
    }

    state.wants.put(tx.user_id, list)
    http.json_of(200, view(state, tx.user_id, list, tx.now))
  })
}

// Returns the stickers that the wishes name, each at its first place.
fn spell_out(state: State, wishes: [Text]) -> Ranking {
  var seen = Set<Text>(), stickers = Set<Slug>()
  for at, wish in wishes {
    if not seen.add(wish) { continue }
    stickers.extend(named_by(state, wish) else fail unknown("wishes", at))
  }

  Ranking.of(stickers.keys())
    else fail error.bad_request("The wishes must name 1 to 200 different stickers.")
}

// A set's stickers go rarest first, and then in the set's order.
fn named_by(state: State, wish: Str) -> List<Slug>? {
  set_id = wish.strip_prefix("set:") else return [try published(state, wish)]
  set = try state.sets.get(try Slug.of(set_id))
  set.stickers.sorted_by(sticker => sticker.rarity.weight).map(sticker => sticker.id)
}

fn published(state: State, sticker: Str) -> Slug? {
  id = try Slug.of(sticker)
  if state.is_published(id) { id } else { none }
}

fn unknown(field: Literal, at: Int) -> error.Error {
  error.bad_request("Item {at + 1} of {field} isn't a known id.", code: "unknown_sticker")
}

fn remove(caller: SignedIn<Text>, request: Request) -> Response {
  database.write(request, caller, (state, tx) => {
    state.wants.remove(tx.user_id)
    http.empty(204)
  })
}

// Call this when a collector opens a new packet. It does nothing if they have no list.
pub fn keep_awake(edit state: State, collector: Str, now: Moment) {
  _ = state.wants.update(collector, list => list.last_night = days.date_after(now, nights_awake))
}

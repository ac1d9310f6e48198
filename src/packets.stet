// The daily packet, which is the only source of new copies.
import error
import json { Json }
import time { Date }
import server/http { Request, Response, SignedIn }
import ./days
import ./draw
import ./state { CopyId, database, State, StickerCopy }
import ./views { Card }
import ./wants
import ./writes

pub fn add_routes(edit router: http.Router<Text>) {
  writes.add(edit router, "POST /packet", open_todays)
}

data PacketView is Json { date: Date, stickers: List<Card> }

// Asking again on the same day shows the same packet, so a reply that's lost costs nothing.
fn open_todays(caller: SignedIn<Text>, request: Request) -> Response {
  database.write(request, caller, (state, tx) => {
    today = days.date_at(tx.now)
    is_new = not state.packets.has((tx.user_id, today))
    if is_new {
      open(edit state, tx.user_id, today)
      wants.keep_awake(edit state, tx.user_id, tx.now)
    }

    packet = state.packets.get((tx.user_id, today)) else panic("it has been opened")
    view = PacketView { date: today, stickers: packet.map(id => views.card(state, id)) }
    http.json_of(if is_new { 201 } else { 200 }, view)
  })
}

fn open(edit state: State, collector: Str, date: Date) {
  in_print = state.sets.all().values().filter(set => set.in_print).flat_map(set => set.stickers)
  if in_print.is_empty() {
    fail error.conflict("No set is in print.", code: "nothing_in_print")
  }

  var packet = List<CopyId>()
  for sticker in draw.packet(state.collector(collector).seed, date, in_print) {
    id = CopyId { sticker, serial: state.copies_printed(sticker) + 1 }
    state.copies.insert(id, StickerCopy { owner: collector, finder: collector, found_on: date })
    packet.push(id)
  }

  state.packets.insert((collector, date), packet)
}

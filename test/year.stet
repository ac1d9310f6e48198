// Sample data for a game whose collectors have each opened a packet a day for a year. They've
// pasted their first copy of all but the legendaries, and listed ten sets.
import json
import random
import settings
import tasks
import web
import zone { Zone }
import server/rules
import server/saved_state { Tx }
import ./driver { call, NewSet, set_id, SlowClock, start, sticker_id, stop }
import ../src/days
import ../src/draw { Seed }
import ../src/state { Collector, CopyId, database, Rarity, State, Sticker, StickerCopy, WantList }

const set_count = 50
const set_size = 20

table rarity_at(slot: Int) -> Rarity {
  0     => :legendary
  1..=3 => :rare
  4..=9 => :uncommon
  else  => :common
}

fn stickers_of(set: Int) -> List<Sticker> {
  List.filled_by(set_size, slot => {
    Sticker { id: sticker_id(set * 50 + slot), name: "A sticker", rarity: rarity_at(slot) }
  })
}

// Draws copies at the usual odds, and draws the same ones on every run.
type Press { rng: random.Rng, tickets: List<Sticker>, printed: Map<Text, Int> = Map() }

data Drawn { id: CopyId, rarity: Rarity }

fn Press.new(in_print: Int) -> Press {
  stickers = List.filled_by(in_print, stickers_of).flat_map(all => all)
  Press {
    rng: random.new(1),
    tickets: stickers.flat_map(sticker => List.filled(sticker.rarity.weight, sticker)),
  }
}

fn Press.draw(edit self) -> Drawn {
  sticker = @tickets[@rng.below(@tickets.size)]
  edit serial = @printed.get_or_insert(sticker.id, 0)
  serial += 1
  Drawn { id: CopyId { sticker: sticker.id, serial }, rarity: sticker.rarity }
}

fn open_packet(edit state: State, tx: Tx, packet: [Drawn]) {
  (owner, today) = (tx.user_id, days.date_at(tx.now))
  for drawn in packet {
    is_pasted = drawn.rarity is not :legendary and not state.has_pasted(owner, drawn.id.sticker)
    state.copies.insert(drawn.id, StickerCopy {
      owner,
      finder: owner,
      found_on: today,
      place: if is_pasted { :pasted } else { :loose },
    })
  }

  state.packets.insert((owner, today), packet.map(drawn => drawn.id))
}

fn save_list(edit state: State, tx: Tx, number: Int) {
  sets = List.filled_by(10, i => (number + i) % set_count)
  state.collectors.insert(tx.user_id, Collector { name: "collector {number}", seed: Seed(0) })
  state.wants.insert(tx.user_id, WantList {
    written: sets.map(set => "set:{set_id(set)}").join(" "),
    stickers: sets.flat_map(stickers_of).map(sticker => sticker.id),
    last_night: days.date_after(tx.now, 30),
  })
}

// Playing for a year would take a year, so this writes it to the store.
fn open_packets(collectors: Int, in_print: Int) {
  var store = database.open()
  operator = store.operator()
  with settings.Given = settings.give(Zone.new_utc()) {
    var press = Press(in_print)
    for days_ago in reverse 0..365 {
      packets = List.filled_by(collectors, _ => List.filled_by(5, _ => press.draw()))
      with Clock = SlowClock { behind: 24h * days_ago }, saved_state.Store = edit store {
        _ = tasks.map_index(collectors, 200, number => {
          database.change(rules.no_caller(), (state, tx) => {
            tx.skip_proof()  // This is sample data. The rules still check it.
            tx.act_for(operator, number.zero_pad(32))
            open_packet(edit state, tx, packets[number])
            if days_ago == 0 { save_list(edit state, tx, number) }
          })
        })
      }
    }

    with saved_state.Store = take store { database.close() }
  }
}

// Makes the game, whose packets come from the first `in_print` sets, and returns the editor's
// client.
pub fn play(collectors: Int, in_print: Int = set_count) -> web.Client {
  server = start(Clock.now() + 12h)
  api = driver.log_in("edna")
  for set in 0..set_count {
    new = NewSet { id: set_id(set), title: "A set", bonus: 1, stickers: stickers_of(set) }
    _ = call(api, "POST", "/sets", json.encode(new), 201)
  }

  stop(server)
  open_packets(collectors, in_print)
  api
}

// Sample data for a game whose collectors have each opened a packet a day for a year. They've
// pasted their first copy of all but the legendaries, and listed ten sets.
import json
import random
import web
import ./driver { call, NewSet, set_id, start, sticker_id, stop }
import ./sample { Found, Game, Turn }
import ../src/state { CopyId, Rarity, State, Sticker, WantList }

const set_count = 50
const set_size = 20

table rarity_at(slot: Int) -> Rarity {
  0     => :legendary
  1..=3 => :rare
  4..=9 => :uncommon
  else  => :common
}

fn stickers_of(set: Int) -> List<Sticker> {
  List.filled_by(set_size, slot => {
    Sticker { id: sticker_id(set * 50 + slot), name: "A sticker", rarity: rarity_at(slot) }
  })
}

// Draws copies at the usual odds, and draws the same ones on every run.
type Press { rng: random.Rng, tickets: List<Sticker>, printed: Map<Text, Int> = Map() }

data Drawn { id: CopyId, rarity: Rarity }

fn Press.new(in_print: Int) -> Press {
  stickers = List.filled_by(in_print, stickers_of).flat_map(all => all)
  Press {
    rng: random.new(1),
    tickets: stickers.flat_map(sticker => List.filled(sticker.rarity.weight, sticker)),
  }
}

fn Press.draw(edit self) -> Drawn {
  sticker = @tickets[@rng.below(@tickets.size)]
  edit serial = @printed.get_or_insert(sticker.id, 0)
  serial += 1
  Drawn { id: CopyId { sticker: sticker.id, serial }, rarity: sticker.rarity }
}

// A copy is pasted if it's the collector's first of its sticker, and isn't legendary.
fn sort_out(state: State, collector: Str, packet: [Drawn]) -> List<Found> {
  List.filled_by(packet.size, at => {
    Drawn { id, rarity } = packet[at]
    is_first = not state.has_pasted(collector, id.sticker)
      and not packet[..at].any(earlier => earlier.id.sticker == id.sticker)
    Found { id, place: if is_first and rarity is not :legendary { :pasted } else { :loose } }
  })
}

fn list_for(turn: Turn) -> WantList {
  sets = List.filled_by(10, i => (turn.number + i) % set_count)
  WantList {
    written: sets.map(set => "set:{set_id(set)}").join(" "),
    stickers: sets.flat_map(stickers_of).map(sticker => sticker.id),
    last_night: turn.last_night(),
  }
}

fn fill_the_year(collectors: Int, in_print: Int) {
  var game = Game(collectors), press = Press(in_print)
  for days_ago in reverse 0..365 {
    packets = List.filled_by(collectors, _ => List.filled_by(5, _ => press.draw()))
    game.play_a_day(days_ago, (state, _, turn) => {
      turn.open_packet(edit state, sort_out(state, turn.collector, packets[turn.number]))
      if days_ago == 0 { state.wants.insert(turn.collector, list_for(turn)) }
    })
  }

  game.close()
}

// Makes the game, whose packets come from the first `in_print` sets, and returns the editor's
// client.
pub fn play(collectors: Int, in_print: Int = set_count) -> web.Client {
  server = start(Clock.now() + 12h)
  api = driver.log_in("edna")
  for set in 0..set_count {
    new = NewSet { id: set_id(set), title: "A set", bonus: 1, stickers: stickers_of(set) }
    _ = call(api, "POST", "/sets", json.encode(new), 201)
  }

  stop(server)
  fill_the_year(collectors, in_print)
  api
}

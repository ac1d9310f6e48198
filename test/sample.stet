// Writes sample collectors straight to the store, and reads it back, while the server is stopped.
// Signing up thousands of collectors would take hours, and playing for a year would take a year.
import settings
import tasks
import time { Date }
import zone { Zone }
import server/marks
import server/rules
import server/saved_state { OpenStore, Operator, Tx }
import ../src/days
import ../src/draw { Seed }
import ../src/state { Collector, CopyId, database, Offer, Place, State, StickerCopy, Wishes }

// This is as long as a real member's id, since shorter ones can hide a fault in the use of memory.
fn collector_id(number: Int) -> Text { "m{number.zero_pad(32)}" }

pub fn collector_number(id: Str) -> Int { id[1..].to_int() else panic("it's a sample collector") }

pub fn collector_name(number: Int) -> Text { "collector {number}" }

// One collector's day. Collectors are numbered from 0.
pub data Turn { number: Int, collector: Text, today: Date }

// A copy in a packet, and where its finder puts it.
pub data Found { id: CopyId, place: Place = :loose }

pub fn Turn.open_packet(self, edit state: State, packet: [Found]) {
  for found in packet {
    state.copies.insert(found.id, StickerCopy {
      owner: @collector,
      finder: @collector,
      found_on: @today,
      place: found.place,
    })
  }

  state.packets.insert((@collector, @today), packet.map(found => found.id))
}

// The last night of an offer or a list that's made today.
pub fn Turn.last_night(self) -> Date { @today.plus_days(30) else panic("it isn't the year 9999") }

// An offer that pastes what it wins.
pub fn Turn.offer(self, edit tx: Tx, wishes: Wishes) -> Place {
  :offered(Offer { id: tx.new_id(), wishes, last_night: @last_night(), paste_on_arrival: true })
}

type SlowClock { behind: Duration }

SlowClock is Clock {
  fn now(self) -> Moment { Clock.now() - @behind }
  forward monotonic, monotonic_micros
}

// The open store of a game with this many sample collectors. Close it before starting the server.
pub type Game { store: OpenStore<State>, operator: Operator, collectors: Int }

pub fn Game.new(collectors: Int) -> Game {
  store = database.open()
  operator = store.operator()
  Game { store, operator, collectors }
}

pub type Play = pure fn(edit State, edit Tx, Turn) allowing marks.InTx

// Gives each collector a turn on that day, as a change of their own. It needn't be proved to keep
// the rules, which still check it as it's made.
pub inline fn Game.play_a_day(edit self, days_ago: Int, play: Play) {
  @play_a_proved_day(days_ago, (state, tx, turn) => {
    tx.skip_proof()
    play(edit state, edit tx, turn)
  })
}

pub inline fn Game.play_a_proved_day(edit self, days_ago: Int, play: Play) {
  (collectors, operator) = (@collectors, @operator)
  with Clock = SlowClock { behind: 24h * days_ago },
      saved_state.Store = edit @store,
      settings.Given = settings.give(Zone.new_utc()) {
    _ = tasks.map_index(collectors, 200, number => {
      database.change(rules.no_caller(), (state, tx) => {
        turn = Turn { number, collector: collector_id(number), today: days.date_at(tx.now) }
        tx.act_for(operator, turn.collector)
        if not state.collectors.has(turn.collector) {
          state.collectors.insert(turn.collector, Collector {
            name: collector_name(number),
            seed: Seed(0),
          })
        }

        play(edit state, edit tx, turn)
      })
    })
  }
}

pub fn Game.close(take self) {
  with saved_state.Store = take @store, settings.Given = settings.give(Zone.new_utc()) {
    database.close()
  }
}

// Returns what the store holds.
pub fn saved() -> Frozen<State> {
  with saved_state.Store = database.open(), settings.Given = settings.give(Zone.new_utc()) {
    state = database.state()
    database.close()
    state
  }
}

// Runs the built server through a night of 1,700 full want lists with 30 doubles each, which is a
// thousand more than the exchange has room for. Others play meanwhile. It prints how long each
// step takes.
//
// Each list begins with 170 wishes that are passed over. The first SINGLES of them are on offer,
// but the collector has one copy of each, which is the slowest kind. Nobody offers the others.
import exec
import json { Json }
import settings
import tasks
import web
import zone { Zone }
import server/rules
import server/saved_state { Tx }
import ./driver { call, set_count, SlowClock, start, sticker_id, stop }
import ../src/days
import ../src/draw { Seed }
import ../src/state { Collector, CopyId, database, Slug, State, StickerCopy, WantList }

// The collectors stand in four rings, and each wants the doubles of the next one.
const collectors = 1_700
const ring = collectors / 4

// Returns the sticker that's so far after the first of a collector's 30 doubles.
fn sticker_at(number: Int, offset: Int) -> Slug { sticker_id((number * 30 + offset) % (ring * 30)) }

// Returns one of the 60 copies that make a collector's doubles, or after those one of their
// singles.
fn copy_at(number: Int, at: Int) -> CopyId {
  if at < 60 {
    return CopyId { sticker: sticker_at(number, at / 2), serial: number / ring * 2 + at % 2 + 1 }
  }

  CopyId { sticker: sticker_at(number, at), serial: 100 + number }
}

// The commons come before the rares, or all 30 doubles would have the same 20 wishes.
fn wishes_of(number: Int, singles: Int) -> List<Slug> {
  List.filled_by(170, i => if i < singles { sticker_at(number, 60 + i) } else { unoffered(i) })
    + List.filled_by(15, i => sticker_at(number, 31 + 2 * i))
    + List.filled_by(15, i => sticker_at(number, 30 + 2 * i))
}

fn unoffered(at: Int) -> Slug { sticker_id(set_count * 50 - 1 - at) }

// A request with these is nearly as long as it can be.
fn repeated(wishes: List<Slug>) -> List<Slug> { List.filled(8, wishes).flat_map(all => all) }

fn kept() -> List<Text> { List.filled_by(200, i => Text(unoffered(i))) }

// On the last day, the collector saves their list too.
fn play_a_day(edit state: State, tx: Tx, number: Int, days_ago: Int, singles: Int) {
  (owner, today) = (tx.user_id, days.date_at(tx.now))
  packet = List.filled_by(5, i => copy_at(number, days_ago * 5 + i))
  for id in packet {
    state.copies.insert(id, StickerCopy { owner, finder: owner, found_on: today })
  }

  state.packets.insert((owner, today), packet)
  if days_ago > 0 { return }

  state.collectors.insert(owner, Collector { name: "collector {number}", seed: Seed(0) })
  wishes = wishes_of(number, singles)
  state.wants.insert(owner, WantList {
    written: repeated(wishes).join(" "),
    stickers: wishes,
    keep: kept(),
    paste_on_arrival: true,
    last_night: days.date_after(tx.now, 30),
  })
}

// Signing up this many collectors would take hours, so this writes them to the store.
fn open_packets(days_ago: Int, singles: Int) {
  store = database.open()
  operator = store.operator()
  with saved_state.Store = take store, settings.Given = settings.give(Zone.new_utc()) {
    _ = tasks.map_index(collectors, 200, number => {
      database.change(rules.no_caller(), (state, tx) => {
        tx.skip_proof()  // This is sample data. The rules still check it.
        tx.act_for(operator, number.zero_pad(32))
        play_a_day(edit state, tx, number, days_ago, singles)
      })
    })

    database.close()
  }
}

fn swaps_saved() -> Int {
  with saved_state.Store = database.open(), settings.Given = settings.give(Zone.new_utc()) {
    swaps = database.state().swaps.size()
    database.close()
    swaps
  }
}

data Holder is Json { owner: Text }

fn is_held(api: web.Client) -> Bool {
  api.get_json<Holder>("/copies/{sticker_id(0)}/2").owner != "collector 0"
}

fn play_during_the_night(api: web.Client, zoe: web.Client, yan: web.Client) {
  _ = tasks.map_index(4, turn => {
    match turn {
      0 => {
        _ = call(zoe, "PUT", "/wants", driver.wishing_for([unoffered(0)]), 200)
      }
      1 => { _ = call(zoe, "POST", "/packet", "", 201) }
      2 => { _ = call(yan, "POST", "/logout", "", 204) }
      else => { _ = driver.log_in("yan") }
    }

    if not is_held(api) {
      panic("a write went ahead of the exchange, which lost that try")
    }
  })
}

fn read_until_held(api: web.Client, began: Moment) {
  while not is_held(api) {
    asked = Clock.now()
    if asked > began + 60s { panic("the exchange didn't finish in time") }
    _ = api.get_json<json.RawJson>("/sets?limit=1")
    if Clock.now() > asked + 5s { panic("a read had to wait") }
    _ = Timer.sleep(100ms)
  }

  Console.print("the exchange was over {Clock.now() - began} after it began")
}

fn main() {
  singles = Env.get("SINGLES")?.to_int() else 0
  var server = start(Clock.now() + 12h)
  api = driver.publish_sets(50)
  (zoe, yan) = (driver.join("zoe"), driver.join("yan"))
  stop(server)
  for days_ago in reverse 0..(60 + singles) / 5 {
    with Clock = SlowClock { behind: 24h * days_ago } { open_packets(days_ago, singles) }
  }

  midnight = Clock.now() + 2s
  server = start(midnight)
  began = max(midnight, Clock.now())
  _ = Timer.sleep(began + 500ms - Clock.now())
  _ = tasks.all(() => read_until_held(api, began), () => play_during_the_night(api, zoe, yan))

  _ = call(zoe, "POST", "/packet", "", 200)
  spares = call(zoe, "GET", "/spares", "", 200).at("items").items().count()
  if spares != 5 { panic("Zoe has {spares} copies") }

  body = json.object().put("wishes", repeated(wishes_of(0, 0))).put("keep", kept()).finish()
  _ = call(api, "PUT", "/wants", body, 200)
  _ = call(api, "POST", "/packet", "", 201)
  _ = call(api, "GET", "/wants", "", 200)

  // Most lists' last doubles had to wait, so the rings could only go round 29 times.
  _ = exec.stop(server, :kill, 0s)
  swaps = swaps_saved()
  if swaps != collectors * 29 { panic("there were {swaps} swaps") }
}

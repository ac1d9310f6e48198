// Runs the built server through a night of 1,700 full want lists with 30 doubles each, which is a
// thousand more than the exchange has room for. Others play meanwhile. It prints how long each
// step takes.
//
// Each list begins with 170 wishes that are passed over. The first SINGLES of them are on offer,
// but the collector has one copy of each, which is the slowest kind. Nobody offers the others.
import json
import tasks
import web
import ./driver { call, start, sticker_id, stop, unoffered }
import ./night { has_travelled, Night }
import ./sample { Found, Game, Turn }
import ../src/state { CopyId, Slug, WantList }

// The collectors stand in four rings, and each wants the doubles of the next one.
const collectors = 1_700
const ring = collectors / 4

// Returns the sticker that's so far after the first of a collector's 30 doubles.
fn sticker_at(number: Int, offset: Int) -> Slug { sticker_id((number * 30 + offset) % (ring * 30)) }

// Returns one of the 60 copies that make a collector's doubles, or after those one of their
// singles.
fn copy_at(number: Int, at: Int) -> CopyId {
  if at < 60 {
    return CopyId { sticker: sticker_at(number, at / 2), serial: number / ring * 2 + at % 2 + 1 }
  }

  CopyId { sticker: sticker_at(number, at), serial: 100 + number }
}

// The commons come before the rares, or all 30 doubles would have the same 20 wishes.
fn wishes_of(number: Int, singles: Int) -> List<Slug> {
  List.filled_by(singles, i => sticker_at(number, 60 + i))
    + unoffered(170)[singles..]
    + List.filled_by(15, i => sticker_at(number, 31 + 2 * i))
    + List.filled_by(15, i => sticker_at(number, 30 + 2 * i))
}

// A request with these is nearly as long as it can be.
fn repeated(wishes: List<Slug>) -> List<Slug> { List.filled(8, wishes).flat_map(all => all) }

fn kept() -> List<Text> { unoffered(200).map(id => Text(id)) }

fn list_for(turn: Turn, singles: Int) -> WantList {
  wishes = wishes_of(turn.number, singles)
  WantList {
    written: repeated(wishes).join(" "),
    stickers: wishes,
    keep: kept(),
    paste_on_arrival: true,
    last_night: turn.last_night(),
  }
}

// Each collector has opened a packet a day, and saved their list today.
fn fill_the_lists(singles: Int) {
  var game = Game(collectors)
  for days_ago in reverse 0..(60 + singles) / 5 {
    game.play_a_day(days_ago, (state, _, turn) => {
      packet = List.filled_by(5, i => Found { id: copy_at(turn.number, days_ago * 5 + i) })
      turn.open_packet(edit state, packet)
      if days_ago == 0 { state.wants.insert(turn.collector, list_for(turn, singles)) }
    })
  }

  game.close()
}

// The exchange trades this copy of collector 0's.
fn first_double() -> CopyId { copy_at(0, 1) }

fn play_during_the_night(api: web.Client, zoe: web.Client, yan: web.Client) {
  _ = tasks.map_index(4, turn => {
    match turn {
      0 => {
        _ = call(zoe, "PUT", "/wants", driver.wishing_for(unoffered(1)), 200)
      }
      1 => { _ = call(zoe, "POST", "/packet", "", 201) }
      2 => { _ = call(yan, "POST", "/logout", "", 204) }
      else => { _ = driver.log_in("yan") }
    }

    if not has_travelled(api, first_double()) {
      panic("a write went ahead of the exchange, which lost that try")
    }
  })
}

fn read_until_over(tonight: Night, api: web.Client) {
  tonight.await_end(60s, () => {
    asked = Clock.now()
    _ = api.get_json<json.RawJson>("/sets?limit=1")
    if Clock.now() > asked + 5s { panic("a read had to wait") }
    has_travelled(api, first_double())
  })
}

fn main() {
  singles = Env.get("SINGLES")?.to_int() else 0
  server = start(Clock.now() + 12h)
  api = driver.publish_sets(50)
  (zoe, yan) = (driver.join("zoe"), driver.join("yan"))
  stop(server)
  fill_the_lists(singles)

  tonight = night.begin()
  _ = tasks.all(() => read_until_over(tonight, api), () => play_during_the_night(api, zoe, yan))

  _ = call(zoe, "POST", "/packet", "", 200)
  spares = call(zoe, "GET", "/spares", "", 200).at("items").items().count()
  if spares != 5 { panic("Zoe has {spares} copies") }

  body = json.object().put("wishes", repeated(wishes_of(0, 0))).put("keep", kept()).finish()
  _ = call(api, "PUT", "/wants", body, 200)
  _ = call(api, "POST", "/packet", "", 201)
  _ = call(api, "GET", "/wants", "", 200)

  // Most lists' last doubles had to wait, so the rings could only go round 29 times.
  tonight.kill_server()
  swaps = sample.saved().swaps.size()
  if swaps != collectors * 29 { panic("there were {swaps} swaps") }
}

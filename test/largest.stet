// Runs the built server at its limits: 500 sets of 50 stickers, and a night on which 50,000 offers
// of 20 wishes are all swapped. It prints how long each step takes.
//
// It runs in an empty folder, with the program's path in PROGRAM, a free port in PORT, and that
// port's address in URL.
import exec
import json { Json }
import settings
import tasks
import time
import web
import server/rules
import server/saved_state
import ../src/draw { Seed }
import ../src/offers { max_offers }
import ../src/state { Collector, CopyId, database, Offer, Slug, Sticker, StickerCopy }

const set_count = 500
const collectors = max_offers / 5

// The collectors stand in rings of this size, and each wants what the next one has. Nobody offers
// the last set's stickers.
const ring = 4_000

fn sticker_id(number: Int) -> Slug { "sticker-{number.zero_pad(24)}" }
fn unoffered() -> List<Slug> { List.filled_by(19, i => sticker_id(set_count * 50 - 1 - i)) }

// Starts the server in a zone where midnight falls at this moment.
fn start(midnight: Moment) -> exec.Child {
  at = time.time_of_day(midnight)
  options = exec.Start {
    output: :pipe,
    error: :inherit,
    overrides: exec.any_environment(),
    settings: [
      exec.any_env("TZ", "GAME{at.hour}:{at.minute.zero_pad(2)}:{at.second.zero_pad(2)}"),
      exec.EnvVar { name: "EDITOR_NAME", value: "edna" },
      exec.EnvVar { name: "EDITOR_PASSWORD", value: "a long password" },
    ],
  }

  program = settings.program("PROGRAM") else panic("PROGRAM isn't set")
  :started(server) = exec.start(program, options) else panic("the server didn't start")
  if Exec.stream(server, :output)?.next() is none { panic("the server didn't start") }
  server
}

fn stop(server: exec.Child) {
  if exec.stop(server, :term, 60s) is not :exited(0) { panic("the server didn't stop cleanly") }
}

// Sends a request, and panics unless it gets this status.
fn call(api: web.Client, method: Str, path: Url, body: Str, status: u16) -> json.Doc {
  began = Clock.monotonic()
  request = web.Request {
    method,
    body: if body == "" { :empty } else { :bytes("application/json", body) },
  }

  :response(reply) = api.send(path, request) else panic("no reply to {Str(path)}")
  if reply.status != status { panic("{Str(path)} got {reply.status} {reply.lossy_text()}") }
  if path != "/sets" {
    Console.print("{method} {Str(path)}: {Clock.monotonic() - began}")
  }

  reply.json()
}

data NewSet is Json { id: Text, title: Text, bonus: Int, stickers: List<Sticker> }

fn set_json(number: Int) -> Text {
  name = "n".repeat(120)
  stickers =
    List.filled_by(50, i => Sticker { id: sticker_id(number * 50 + i), name, rarity: :rare })
  json.encode(NewSet { id: "set-{number}", title: name, bonus: 1_000_000, stickers })
}

// Signing up this many collectors would take hours, so this writes them to the store.
fn fill_the_exchange() {
  store = database.open()
  operator = store.operator()
  with saved_state.Store = take store {
    _ = tasks.map_index(collectors, 200, number => {
      database.change(rules.no_caller(), (state, tx) => {
        (owner, today) = (number.zero_pad(32), time.date(tx.now))
        tx.act_for(operator, owner)
        state.collectors.insert(owner, Collector { name: "collector {number}", seed: Seed(0) })

        // The last ring is shorter.
        (first, size) = (number / ring * ring, min(ring, collectors - number / ring * ring))
        var packet = List<CopyId>()
        for i in 0..5 {
          sticker = sticker_id((number - first) * 5 + i)
          offer = Offer {
            id: tx.new_id(),
            wishes: unoffered() + [sticker_id((number - first + 1) % size * 5 + i)],
            last_night: today.plus_days(30) else panic("it isn't the year 9999"),
            paste_on_arrival: true,
          }

          id = CopyId { sticker, serial: number / ring + 1 }
          state.copies.insert(id, StickerCopy {
            owner,
            finder: owner,
            found_on: today,
            place: :offered(offer),
          })

          packet.push(id)
        }

        state.packets.insert((owner, today), packet)
      })
    })

    database.close()
  }
}

fn main() {
  url = settings.url("URL") else panic("URL isn't set")
  far_off = Clock.now() + 12h
  var api = web.Client { site: web.site(url), timeout: 60s }, server = start(far_off)
  login = call(api, "POST", "/login", `{"name":"edna","password":"a long password"}`, 200)
  api.auth = web.bearer_from_secret(login.at("token").text(), url)
  for number in 0..set_count { _ = call(api, "POST", "/sets", set_json(number), 201) }
  _ = call(api, "POST", "/sets", set_json(set_count), 409)
  stop(server)

  fill_the_exchange()
  server = start(far_off)
  packet = call(api, "POST", "/packet", "", 201)
  card = packet.at("stickers").item(0)
  wishes = unoffered().filter(wish => not packet.root().json().contains(wish))
  offer = json.object().put("wishes", wishes).finish()
  full = call(
    api,
    "PUT",
    "/copies/{card.at("sticker").text()}/{card.at("serial").int()}/offer",
    offer,
    409,
  )
  if full.at("error").text() != "exchange_full" { panic("the exchange should be full") }
  for list in ["sets", "album", "offers", "leaderboard"] {
    _ = call(api, "GET", "/{list}?limit=200", "", 200)
  }

  stop(server)

  midnight = Clock.now() + 2s
  server = start(midnight)
  while not api.get_json<Offers>("/offers?limit=1").items.is_empty() {
    if Clock.now() > midnight + 120s { panic("the exchange didn't finish") }
    _ = Timer.sleep(100ms)
  }

  Console.print("the exchange was over {Clock.now() - midnight} after midnight")

  // It's really on the disk.
  _ = exec.stop(server, :kill, 0s)
  server = start(midnight)
  moved = call(api, "GET", "/copies/{sticker_id(5)}/1", "", 200)
  if moved.at("owner").text() != "collector 0" { panic("the copy went to the wrong collector") }
  circle = moved.at("travels").at("items").item(0).at("circle").text()
  _ = call(api, "GET", "/circles/{circle}?limit=200", "", 200)
  stop(server)
}

data Offers is Json { items: List<json.RawJson> }

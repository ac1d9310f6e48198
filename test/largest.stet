// Runs the built server at its limits: 500 sets of 50 stickers, and a night on which 50,000 offers
// of 20 wishes are all swapped, in 1 GB and after a flood of idempotency keys. It prints how long
// each step takes.
import json
import tasks
import web
import ./driver { call, set_count, set_json, start, sticker_id, stop, unoffered }
import ./market { fill_the_exchange, traded_copy }
import ./night { is_every_offer_filled }
import ./sample { collector_name }

// These accounts save the same 63 KB list 8,000 times between them, with a new key each time.
fn flood_with_keys(name: Str, accounts: Int) {
  senders = List.filled_by(accounts, number => driver.join("{name}{number}"))
  list = driver.wishing_for(List.filled(1_800, sticker_id(0)))
  _ = tasks.map_index(8_000, 8, number => {
    key = "key-{number}"
    request = web.Request {
      method: "PUT",
      body: :bytes("application/json", list),
      headers: [("idempotency-key", key)],
    }

    _ = senders[number % accounts].request("/wants", request)
  })
}

fn main() {
  far_off = Clock.now() + 12h
  var server = start(far_off)
  api = driver.publish_sets(50)
  _ = call(api, "POST", "/sets", set_json(set_count, 50), 409)
  stop(server)

  fill_the_exchange()
  server = start(far_off, megabytes: 1024)
  packet = call(api, "POST", "/packet", "", 201)
  card = packet.at("stickers").item(0)
  wishes = unoffered(19).filter(wish => not packet.root().json().contains(wish))
  offer = json.object().put("wishes", wishes).finish()
  full = call(
    api,
    "PUT",
    "/copies/{card.at("sticker").text()}/{card.at("serial").int()}/offer",
    offer,
    409,
  )
  if full.at("error").text() != "exchange_full" { panic("the exchange should be full") }
  for list in ["sets", "album", "offers", "leaderboard"] {
    _ = call(api, "GET", "/{list}?limit=200", "", 200)
  }

  flood_with_keys("mal", 1)
  flood_with_keys("mob", 150)
  _ = call(driver.join("zoe"), "POST", "/packet", "", 201)
  stop(server)

  tonight = night.begin(megabytes: 1024)
  tonight.await_end(90s, () => is_every_offer_filled(api))
  tonight.kill_server()
  server = start(tonight.midnight, megabytes: 1024)
  moved = call(api, "GET", "/copies/{traded_copy().sticker}/{traded_copy().serial}", "", 200)
  if moved.at("owner").text() != collector_name(0) { panic("the copy went to the wrong collector") }
  circle = moved.at("travels").at("items").item(0).at("circle").text()
  _ = call(api, "GET", "/circles/{circle}?limit=200", "", 200)
  stop(server)
}

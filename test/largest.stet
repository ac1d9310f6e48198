// Runs the built server at its limits: 500 sets of 50 stickers, and a night on which 50,000 offers
// of 20 wishes are all swapped. It prints how long each step takes.
import exec
import json { Json }
import settings
import tasks
import zone { Zone }
import server/rules
import server/saved_state
import ./driver { call, set_count, set_json, start, sticker_id, stop }
import ../src/days
import ../src/draw { Seed }
import ../src/offers { max_offers }
import ../src/state { Collector, CopyId, database, Offer, Slug, Sticker, StickerCopy }

const collectors = max_offers / 5

// The collectors stand in rings of this size, and each wants what the next one has. Nobody offers
// the last set's stickers.
const ring = 4_000

fn unoffered() -> List<Slug> { List.filled_by(19, i => sticker_id(set_count * 50 - 1 - i)) }

// Signing up this many collectors would take hours, so this writes them to the store.
fn fill_the_exchange() {
  store = database.open()
  operator = store.operator()
  with saved_state.Store = take store, settings.Given = settings.give(Zone.new_utc()) {
    _ = tasks.map_index(collectors, 200, number => {
      database.change(rules.no_caller(), (state, tx) => {
        (owner, today) = (number.zero_pad(32), days.date_at(tx.now))
        tx.act_for(operator, owner)
        state.collectors.insert(owner, Collector { name: "collector {number}", seed: Seed(0) })

        // The last ring is shorter.
        (first, size) = (number / ring * ring, min(ring, collectors - number / ring * ring))
        var packet = List<CopyId>()
        for i in 0..5 {
          sticker = sticker_id((number - first) * 5 + i)
          offer = Offer {
            id: tx.new_id(),
            wishes: unoffered() + [sticker_id((number - first + 1) % size * 5 + i)],
            last_night: today.plus_days(30) else panic("it isn't the year 9999"),
            paste_on_arrival: true,
          }

          id = CopyId { sticker, serial: number / ring + 1 }
          state.copies.insert(id, StickerCopy {
            owner,
            finder: owner,
            found_on: today,
            place: :offered(offer),
          })

          packet.push(id)
        }

        state.packets.insert((owner, today), packet)
      })
    })

    database.close()
  }
}

fn main() {
  far_off = Clock.now() + 12h
  var server = start(far_off)
  api = driver.publish_sets(50)
  _ = call(api, "POST", "/sets", set_json(set_count, 50), 409)
  stop(server)

  fill_the_exchange()
  server = start(far_off)
  packet = call(api, "POST", "/packet", "", 201)
  card = packet.at("stickers").item(0)
  wishes = unoffered().filter(wish => not packet.root().json().contains(wish))
  offer = json.object().put("wishes", wishes).finish()
  full = call(
    api,
    "PUT",
    "/copies/{card.at("sticker").text()}/{card.at("serial").int()}/offer",
    offer,
    409,
  )
  if full.at("error").text() != "exchange_full" { panic("the exchange should be full") }
  for list in ["sets", "album", "offers", "leaderboard"] {
    _ = call(api, "GET", "/{list}?limit=200", "", 200)
  }

  stop(server)

  midnight = Clock.now() + 2s
  server = start(midnight)
  driver.await_exchange(api, midnight)

  // It's really on the disk.
  _ = exec.stop(server, :kill, 0s)
  server = start(midnight)
  moved = call(api, "GET", "/copies/{sticker_id(5)}/1", "", 200)
  if moved.at("owner").text() != "collector 0" { panic("the copy went to the wrong collector") }
  circle = moved.at("travels").at("items").item(0).at("circle").text()
  _ = call(api, "GET", "/circles/{circle}?limit=200", "", 200)
  stop(server)
}

// Sample data for a full exchange: 50,000 offers of 20 wishes, which can all be filled.
import settings
import tasks
import zone { Zone }
import server/rules
import server/saved_state
import ./driver { call, set_count, set_json, start, sticker_id, stop }
import ../src/days
import ../src/draw { Seed }
import ../src/offers { max_offers }
import ../src/state { Collector, CopyId, database, Offer, Slug, Sticker, StickerCopy }

const collectors = max_offers / 5

// The collectors stand in rings of this size, and each wants what the next one has. Nobody offers
// the last set's stickers.
const ring = 4_000

pub fn unoffered() -> List<Slug> { List.filled_by(19, i => sticker_id(set_count * 50 - 1 - i)) }

// Signing up this many collectors would take hours, so this writes them to the store.
pub fn fill_the_exchange() {
  store = database.open()
  operator = store.operator()
  with saved_state.Store = take store, settings.Given = settings.give(Zone.new_utc()) {
    _ = tasks.map_index(collectors, 200, number => {
      database.change(rules.no_caller(), (state, tx) => {
        (owner, today) = (number.zero_pad(32), days.date_at(tx.now))
        tx.act_for(operator, owner)
        state.collectors.insert(owner, Collector { name: "collector {number}", seed: Seed(0) })

        // The last ring is shorter.
        (first, size) = (number / ring * ring, min(ring, collectors - number / ring * ring))
        var packet = List<CopyId>()
        for i in 0..5 {
          sticker = sticker_id((number - first) * 5 + i)
          offer = Offer {
            id: tx.new_id(),
            wishes: unoffered() + [sticker_id((number - first + 1) % size * 5 + i)],
            last_night: today.plus_days(30) else panic("it isn't the year 9999"),
            paste_on_arrival: true,
          }

          id = CopyId { sticker, serial: number / ring + 1 }
          state.copies.insert(id, StickerCopy {
            owner,
            finder: owner,
            found_on: today,
            place: :offered(offer),
          })

          packet.push(id)
        }

        state.packets.insert((owner, today), packet)
      })
    })

    database.close()
  }
}

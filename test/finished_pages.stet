// Runs the built server through a night on which each of 50,000 swaps finishes a page, and kills it
// while it's paying the bonuses. PAGE_SIZE is the number of stickers on a page.
import exec
import json { Json }
import settings
import tasks
import web
import zone { Zone }
import server/rules
import server/saved_state { Tx }
import ./driver { call, set_count, SlowClock, start, sticker_id, stop }
import ../src/days
import ../src/draw { Seed }
import ../src/offers { max_offers }
import ../src/state { Collector, CopyId, database, Offer, Place, State, StickerCopy }

// Each collector has five pages that lack only their first sticker. They stand in rings, and each
// offers the five that the next one lacks.
const collectors = max_offers / 5
const ring = set_count / 5

// Opens a packet that has one sticker for each of five pages. Those of the first slot are offered,
// and the others are pasted.
fn open_packet(edit state: State, edit tx: Tx, number: Int, slot: Int) {
  (owner, today) = (tx.user_id, days.date_at(tx.now))
  var packet = List<CopyId>()
  for page in 0..5 {
    (own_set, next_set) = (number % ring * 5 + page, (number + 1) % ring * 5 + page)
    place: Place = if slot > 0 {
      :pasted
    } else {
      :offered(Offer {
        id: tx.new_id(),
        wishes: [sticker_id(own_set * 50)],
        last_night: today.plus_days(30) else panic("it isn't the year 9999"),
        paste_on_arrival: true,
      })
    }

    set = if slot > 0 { own_set } else { next_set }
    id = CopyId { sticker: sticker_id(set * 50 + slot), serial: number / ring + 1 }
    state.copies.insert(id, StickerCopy { owner, finder: owner, found_on: today, place })
    packet.push(id)
  }

  state.packets.insert((owner, today), packet)
}

// Signing up this many collectors would take hours, so this writes them to the store.
fn open_packets(slot: Int) {
  store = database.open()
  operator = store.operator()
  with saved_state.Store = take store, settings.Given = settings.give(Zone.new_utc()) {
    _ = tasks.map_index(collectors, 200, number => {
      database.change(rules.no_caller(), (state, tx) => {
        tx.skip_proof()  // This is sample data. The rules still check it.
        tx.act_for(operator, number.zero_pad(32))
        state.collectors.put(tx.user_id, Collector { name: "collector {number}", seed: Seed(0) })
        open_packet(edit state, edit tx, number, slot)
      })
    })

    database.close()
  }
}

data Leader is Json { rank: Int, name: Text, points: Int }
data Leaders is Json { items: List<Leader>, next: Text? }

fn leaderboard(api: web.Client) -> List<Leader> {
  var leaders = List<Leader>(), from = ""
  loop {
    page = api.get_json<Leaders>("/leaderboard?limit=200&from={from}")
    leaders.extend(page.items)
    from = page.next else return leaders
  }
}

fn main() {
  page_size = Env.get("PAGE_SIZE")?.to_int() else 2
  var server = start(Clock.now() + 12h)
  api = driver.publish_sets(page_size)
  stop(server)

  // They've opened a packet a day, and found the first slot's stickers today.
  for slot in reverse 0..page_size {
    with Clock = SlowClock { behind: 24h * slot } { open_packets(slot) }
  }

  midnight = Clock.now() + 2s
  server = start(midnight)

  // A large store may not be open by midnight, and then the night begins once it is.
  began = max(midnight, Clock.now())
  driver.await_exchange(api, began)

  _ = exec.stop(server, :kill, 0s)
  server = start(midnight)
  restarted = Clock.now()
  while leaderboard(api).count(leader => leader.points == 5 * driver.bonus) < collectors {
    if Clock.now() > restarted + 5m { panic("the bonuses weren't each paid once") }
    _ = Timer.sleep(1s)
  }

  Console.print("the bonuses were all paid {Clock.now() - restarted} after a restart")
  _ = call(api, "POST", "/packet", "", 201)
  stop(server)
}

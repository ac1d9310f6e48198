// Runs the built server through a night on which each of 50,000 swaps finishes a page, and kills it
// while it's paying the bonuses. PAGE_SIZE is the number of stickers on a page.
import json { Json }
import web
import server/saved_state { Tx }
import ./driver { call, set_count, start, sticker_id, stop }
import ./night { is_every_offer_filled }
import ./sample { Found, Game, Turn }
import ../src/offers { max_offers }
import ../src/state { CopyId }

// Each collector has five pages that lack only their first sticker. They stand in rings, and each
// offers the five that the next one lacks.
const collectors = max_offers / 5
const ring = set_count / 5

// Returns a packet that has one sticker for each of five pages. Those of the first slot are
// offered, and the others are pasted.
fn packet_for(edit tx: Tx, turn: Turn, slot: Int) -> List<Found> {
  List.filled_by(5, page => {
    (own_set, next_set) = (turn.number % ring * 5 + page, (turn.number + 1) % ring * 5 + page)
    set = if slot > 0 { own_set } else { next_set }
    Found {
      id: CopyId { sticker: sticker_id(set * 50 + slot), serial: turn.number / ring + 1 },
      place: if slot > 0 { :pasted } else { turn.offer(edit tx, [sticker_id(own_set * 50)]) },
    }
  })
}

// They've opened a packet a day, and found the first slot's stickers today.
fn fill_the_albums(page_size: Int) {
  var game = Game(collectors)
  for slot in reverse 0..page_size {
    game.play_a_day(
      slot,
      (state, tx, turn) => turn.open_packet(edit state, packet_for(edit tx, turn, slot)),
    )
  }

  game.close()
}

data Leader is Json { rank: Int, name: Text, points: Int }
data Leaders is Json { items: List<Leader>, next: Text? }

fn leaderboard(api: web.Client) -> List<Leader> {
  var leaders = List<Leader>(), from = ""
  loop {
    page = api.get_json<Leaders>("/leaderboard?limit=200&from={from}")
    leaders.extend(page.items)
    from = page.next else return leaders
  }
}

fn main() {
  page_size = Env.get("PAGE_SIZE")?.to_int() else 2
  var server = start(Clock.now() + 12h)
  api = driver.publish_sets(page_size)
  stop(server)
  fill_the_albums(page_size)

  tonight = night.begin()
  tonight.await_end(120s, () => is_every_offer_filled(api))
  tonight.kill_server()
  server = start(tonight.midnight)
  restarted = Clock.now()
  while leaderboard(api).count(leader => leader.points == 5 * driver.bonus) < collectors {
    if Clock.now() > restarted + 5m { panic("the bonuses weren't each paid once") }
    _ = Timer.sleep(1s)
  }

  Console.print("the bonuses were all paid {Clock.now() - restarted} after a restart")
  _ = call(api, "POST", "/packet", "", 201)
  stop(server)
}

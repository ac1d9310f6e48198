// Has the built server make an extra that finishes every collector's page while Zoe keeps writing,
// and kills it as soon as both are answered. There are COLLECTORS of them, and PAGE_SIZE stickers
// on a page.
import exec
import json { Json }
import tasks
import web
import ./driver { call, set_id, start, sticker_id, stop }
import ./sample { Found, Game }
import ../src/state { CopyId }

// Returns a collector's copy for a slot of the first set. It's pasted, except that the page's last
// slot stays empty. From there on, it's a spare of the first sticker.
fn copy_for(number: Int, slot: Int, page_size: Int) -> Found {
  is_pasted = slot < page_size - 1
  Found {
    id: CopyId {
      sticker: sticker_id(if is_pasted { slot } else { 0 }),
      serial: number * 50 + slot + 1,
    },
    place: if is_pasted { :pasted } else { :loose },
  }
}

fn fill_the_albums(collectors: Int, page_size: Int) {
  var game = Game(collectors)
  for days_ago in reverse 0..(page_size - 1).ceil_div(5) {
    game.play_a_day(days_ago, (state, _, turn) => {
      packet = List.filled_by(5, i => copy_for(turn.number, days_ago * 5 + i, page_size))
      turn.open_packet(edit state, packet)
    })
  }

  game.close()
}

data Extras is Json { extras: List<Text> }

fn write_until_made(zoe: web.Client) {
  _ = Timer.sleep(500ms)
  loop {
    _ = call(zoe, "PUT", "/wants", driver.wishing_for([sticker_id(0)]), 200)
    if not zoe.get_json<Extras>("/sets/{set_id(0)}").extras.is_empty() { return }
    _ = Timer.sleep(2s)
  }
}

fn main() {
  collectors = Env.get("COLLECTORS")?.to_int() else 100_000
  page_size = Env.get("PAGE_SIZE")?.to_int() else 6
  far_off = Clock.now() + 12h
  var server = start(far_off)
  api = driver.publish_sets(page_size)
  zoe = driver.join("zoe")
  stop(server)
  fill_the_albums(collectors, page_size)

  server = start(far_off)
  path: Url = "/sets/{set_id(0)}/extras/{sticker_id(page_size - 1)}"
  _ = tasks.all(() => call(api, "PUT", path, "", 200), () => write_until_made(zoe))
  _ = exec.stop(server, :kill, 0s)
  awards = sample.saved().awards.all().values().count(award => not award.is_paid())
  if awards != collectors { panic("there were {awards} awards") }
}

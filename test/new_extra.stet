// Has the built server make an extra that finishes every collector's page while Zoe keeps writing,
// and kills it as soon as both are answered. There are COLLECTORS of them, and PAGE_SIZE stickers
// on a page.
import exec
import json { Json }
import settings
import tasks
import web
import zone { Zone }
import server/rules
import server/saved_state { Tx }
import ./driver { call, set_id, SlowClock, start, sticker_id, stop }
import ../src/days
import ../src/draw { Seed }
import ../src/state { Collector, CopyId, database, State, StickerCopy }

// Opens a packet of the first set's stickers, from slot `first` on. They're all pasted, except that
// the page's last slot stays empty. What's left of the packet is spares of the first sticker.
fn open_packet(edit state: State, tx: Tx, number: Int, first: Int, page_size: Int) {
  (owner, today) = (tx.user_id, days.date_at(tx.now))
  var packet = List<CopyId>()
  for slot in first..first + 5 {
    is_pasted = slot < page_size - 1
    id = CopyId {
      sticker: sticker_id(if is_pasted { slot } else { 0 }),
      serial: number * 50 + slot + 1,
    }

    state.copies.insert(id, StickerCopy {
      owner,
      finder: owner,
      found_on: today,
      place: if is_pasted { :pasted } else { :loose },
    })

    packet.push(id)
  }

  state.packets.insert((owner, today), packet)
}

// Signing up this many collectors would take hours, so this writes them to the store.
fn open_packets(collectors: Int, first: Int, page_size: Int) {
  store = database.open()
  operator = store.operator()
  with saved_state.Store = take store, settings.Given = settings.give(Zone.new_utc()) {
    _ = tasks.map_index(collectors, 200, number => {
      database.change(rules.no_caller(), (state, tx) => {
        tx.skip_proof()  // This is sample data. The rules still check it.
        tx.act_for(operator, "m{number.zero_pad(32)}")  // as long as a real id
        state.collectors.put(tx.user_id, Collector { name: "collector {number}", seed: Seed(0) })
        open_packet(edit state, tx, number, first, page_size)
      })
    })

    database.close()
  }
}

fn awards_due() -> Int {
  with saved_state.Store = database.open(), settings.Given = settings.give(Zone.new_utc()) {
    awards = database.state().awards.all().values().count(award => not award.is_paid())
    database.close()
    awards
  }
}

data Extras is Json { extras: List<Text> }

fn write_until_made(zoe: web.Client) {
  _ = Timer.sleep(500ms)
  loop {
    _ = call(zoe, "PUT", "/wants", driver.wishing_for([sticker_id(0)]), 200)
    if not zoe.get_json<Extras>("/sets/{set_id(0)}").extras.is_empty() { return }
    _ = Timer.sleep(2s)
  }
}

fn main() {
  collectors = Env.get("COLLECTORS")?.to_int() else 100_000
  page_size = Env.get("PAGE_SIZE")?.to_int() else 6
  far_off = Clock.now() + 12h
  var server = start(far_off)
  api = driver.publish_sets(page_size)
  zoe = driver.join("zoe")
  stop(server)
  for day in 0..(page_size - 1).ceil_div(5) {
    with Clock = SlowClock { behind: 24h * day } { open_packets(collectors, day * 5, page_size) }
  }

  server = start(far_off)
  path: Url = "/sets/{set_id(0)}/extras/{sticker_id(page_size - 1)}"
  _ = tasks.all(() => call(api, "PUT", path, "", 200), () => write_until_made(zoe))
  _ = exec.stop(server, :kill, 0s)
  awards = awards_due()
  if awards != collectors { panic("there were {awards} awards") }
}

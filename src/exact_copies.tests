// Helpers for scenes that begin with exact copies in each collector's hands, which packets can't be
// made to deal.
import settings
import zone { Zone }
import server/rules
import server/saved_state
import server/scenarios { start, TestClient }
import ./days
import ./main as server
import ./scenes { editor, editor_settings, set_json, sign_up }
import ./state { CopyId, database, StickerCopy }

pub fn with_birds(scene: fn()) {
  stickers = ["owl", "wren", "rook", "heron:uncommon", "nightjar:rare", "kakapo:legendary"]
  with_set(set_json("birds", stickers), scene)
}

// Runs a scene in which this set has been published, and `holding` can be used.
pub fn with_set(set: Str, scene: fn()) {
  scenarios.run(main, settings: editor_settings, () => {
    expect editor().post("/sets", set).status() == 201
    scene()
  })
}

// Signs up a collector who has these copies, as in "owl/1/pasted owl/2".
pub fn holding(name: Str, copies: Str) -> TestClient {
  collector = sign_up(name)
  start(["OWNER={name}", "COPIES={copies}"])
  collector
}

type SlowClock { behind: Duration }

SlowClock is Clock {
  fn now(self) -> Moment { Clock.now() - @behind }
  forward monotonic, monotonic_micros
}

// Runs the real server, once the owner has found each of the copies on a day of its own.
fn main() -> u8 {
  for at, word in (Env.get("COPIES") else "").words().list() {
    with Clock = SlowClock { behind: 24h * (at + 1) } { find(Env.get("OWNER") else "", word) }
  }

  server.main()
}

fn find(name: Str, word: Str) {
  [sticker, serial, ..] = word.split('/').list() else panic("it has a serial")
  id = CopyId { sticker, serial: serial.to_int() else panic("it's a number") }
  store = database.open()
  operator = store.operator()
  with saved_state.Store = take store, settings.Given = settings.give(Zone.new_utc()) {
    database.change(rules.no_caller(), (state, tx) => {
      if state.copies.has(id) { return }
      (owner, _) = state.collectors.all().to_list().first_where(((_, each)) => each.name == name)
        else panic("they've signed up")
      tx.skip_proof()  // This is sample data. The rules still check it.
      tx.act_for(operator, owner)
      today = days.date_at(tx.now)
      state.packets.insert((owner, today), List.filled(5, id))
      state.copies.insert(id, StickerCopy {
        owner,
        finder: owner,
        found_on: today,
        place: if word.ends_with("/pasted") { :pasted } else { :loose },
      })
    })

    database.close()
  }
}

// Helpers for scenes that begin with exact copies in each collector's hands, which packets can't be
// made to deal.
import json
import settings
import zone { Zone }
import server/rules
import server/saved_state
import server/scenarios { Reply, start, TestClient }
import ./days
import ./main as server
import ./scenes { editor, set_json, sign_up }
import ./state { CopyId, database, StickerCopy }

const birds = """
  \{"id": "birds", "title": "Birds", "bonus": 100, "stickers": [
    \{"id": "owl", "name": "Owl", "rarity": "common"},
    \{"id": "wren", "name": "Wren", "rarity": "common"},
    \{"id": "rook", "name": "Rook", "rarity": "common"},
    \{"id": "heron", "name": "Heron", "rarity": "uncommon"},
    \{"id": "nightjar", "name": "Nightjar", "rarity": "rare"},
    \{"id": "kakapo", "name": "Kakapo", "rarity": "legendary"}]}
  """

pub fn with_birds(scene: fn()) { with_set(birds, scene) }

// Runs a scene in which this set has been published.
pub fn with_set(set: Str, scene: fn()) {
  editor_settings = ["EDITOR_NAME=edna", "EDITOR_PASSWORD=edna password"]
  scenarios.run(main, settings: editor_settings, () => {
    expect editor().post("/sets", set).status() == 201
    scene()
  })
}

// Publishes a set of common stickers, such as moth-0 and moth-1, and returns their ids.
pub fn publish(id: Str, size: Int) -> List<Text> {
  stickers = List.filled_by(size, i => "{id}-{i}")
  expect editor().post("/sets", set_json(id, stickers.map(each => each[..]))).status() == 201
  stickers
}

// Signs up a collector who has these copies, as in "owl/1/pasted owl/2".
pub fn holding(name: Str, copies: Str) -> TestClient {
  collector = sign_up(name)
  start(["OWNER={name}", "COPIES={copies}"])
  collector
}

type SlowClock { behind: Duration }

SlowClock is Clock {
  fn now(self) -> Moment { Clock.now() - @behind }
  forward monotonic, monotonic_micros
}

// Runs the real server, once the owner has found each of the copies on a day of its own.
fn main() -> u8 {
  for at, word in (Env.get("COPIES") else "").words().list() {
    with Clock = SlowClock { behind: 24h * (at + 1) } { find(Env.get("OWNER") else "", word) }
  }

  server.main()
}

fn find(name: Str, word: Str) {
  [sticker, serial, ..] = word.split('/').list() else panic("it has a serial")
  id = CopyId { sticker, serial: serial.to_int() else panic("it's a number") }
  store = database.open()
  operator = store.operator()
  with saved_state.Store = take store, settings.Given = settings.give(Zone.new_utc()) {
    database.change(rules.no_caller(), (state, tx) => {
      if state.copies.has(id) { return }
      (owner, _) = state.collectors.all().to_list().first_where(((_, each)) => each.name == name)
        else panic("they've signed up")
      tx.skip_proof()  // This is sample data. The rules still check it.
      tx.act_for(operator, owner)
      today = days.date_at(tx.now)
      state.packets.insert((owner, today), List.filled(5, id))
      state.copies.insert(id, StickerCopy {
        owner,
        finder: owner,
        found_on: today,
        place: if word.ends_with("/pasted") { :pasted } else { :loose },
      })
    })

    database.close()
  }
}

pub fn want(collector: TestClient, wishes: List<Text>) -> Reply {
  collector.put("/wants", json.object().put("wishes", wishes).finish())
}

// Lists the copies that the collector's want list would offer, as in "heron/2 owl/3".
pub fn doubles_of(collector: TestClient) -> Text {
  reply = collector.get("/wants")
  List
    .filled_by(reply.int_at("doubles.size"), i => {
      "{reply.text_at("doubles.{i}.sticker")}/{reply.int_at("doubles.{i}.serial")}"
    })
    .join(" ")
}

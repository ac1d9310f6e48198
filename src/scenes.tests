// Helpers for the tests that run the real server on a simulated network, disk and clock. A scene
// begins on 2027-03-01, just after 09:00 UTC.
import json
import server/scenarios { Reply, TestClient, anonymous, as_user, day, move_clock, wait }
import ./main

pub const editor_settings: [Str] = ["EDITOR_NAME=edna", "EDITOR_PASSWORD=edna password"]

pub fn with_server(scene: fn()) { scenarios.run(main.main, settings: editor_settings, scene) }

pub fn sign_up(name: Str) -> TestClient {
  as_user(name).with_login(anonymous().post("/join", "name={name}&password={name}+password", :form))
}

pub fn log_in(name: Str) -> TestClient {
  as_user(name)
    .with_login(anonymous().post("/login", "name={name}&password={name}+password", :form))
}

pub fn editor() -> TestClient { log_in("edna") }

// The body that defines a set with a bonus of 100. A sticker is common, unless it's written as in
// "nightjar:rare".
pub fn set_json(id: Str, stickers: [Str]) -> Text {
  items = stickers.map(written => {
    (sticker, rarity) = written.cut(':')
    "\{\"id\":\"{sticker}\",\"name\":\"A {sticker}\",\"rarity\":\"{rarity else "common"}\"}"
  })

  "\{\"id\":\"{id}\",\"title\":\"All {id}\",\"bonus\":100,\"stickers\":[{items.join(",")}]}"
}

// Publishes a set of common stickers, such as moth-0 and moth-1, and returns their ids.
pub fn publish(id: Str, size: Int) -> List<Text> {
  stickers = List.filled_by(size, i => "{id}-{i}")
  expect editor().post("/sets", set_json(id, stickers.map(each => each[..]))).status() == 201
  stickers
}

// Returns each item of the list at this path as a reply of its own, to read with `text_at` or
// `int_at`.
pub fn items_of(reply: Reply, list: Str = "items") -> List<Reply> {
  List.filled_by(reply.int_at("{list}.size"), i => Reply {
    ..reply,
    body: reply.json_at("{list}.{i}"),
  })
}

pub fn refusal(reply: Reply) -> Text { "{reply.status()} {reply.text_at("error")}" }

// Has the collector open today's packet while only this sticker is in print, so that they get five
// copies of it. It's in a set of its own, which has the same id.
pub fn deal(collector: TestClient, sticker: Str) {
  edna = editor()
  if edna.patch("/sets/{sticker}", `{"in_print":true}`).status() == 404 {
    expect edna.post("/sets", set_json(sticker, [sticker])).status() == 201
  }

  expect collector.post("/packet", "").status() == 201
  expect edna.patch("/sets/{sticker}", `{"in_print":false}`).status() == 200
}

// Offers a spare, which is written as "owl/1".
pub fn offer(collector: TestClient, spare: Str, wishes: List<Text>) -> Reply {
  collector.put("/copies/{spare}/offer", json.object().put("wishes", wishes).finish())
}

pub fn want(collector: TestClient, wishes: List<Text>) -> Reply {
  collector.put("/wants", json.object().put("wishes", wishes).finish())
}

// Lists the collector's spares, as in "owl/1 owl/2".
pub fn spares(collector: TestClient) -> Text {
  items_of(collector.get("/spares"))
    .map(spare => "{spare.text_at("card.sticker")}/{spare.int_at("card.serial")}")
    .join(" ")
}

// Lists the copies that the collector's want list would offer, as in "heron/2 owl/3".
pub fn doubles_of(collector: TestClient) -> Text {
  items_of(collector.get("/wants"), "doubles")
    .map(card => "{card.text_at("sticker")}/{card.int_at("serial")}")
    .join(" ")
}

pub data Ranked { rank: Int, name: Text, points: Int }

pub fn leaderboard(client: TestClient) -> List<Ranked> {
  items_of(client.get("/leaderboard")).map(row => Ranked {
    rank: row.int_at("rank"),
    name: row.text_at("name"),
    points: row.int_at("points"),
  })
}

// Ann offers an owl for a wren, Bo a wren for a rook, and Cy a rook for an owl.
pub fn three_in_a_circle() -> (TestClient, TestClient, TestClient) {
  (ann, bo, cy) = (sign_up("ann"), sign_up("bo"), sign_up("cy"))
  deal(ann, "owl")
  deal(bo, "wren")
  deal(cy, "rook")
  expect offer(ann, "owl/1", ["wren"]).status() == 200
  expect offer(bo, "wren/1", ["rook"]).status() == 200
  expect offer(cy, "rook/1", ["owl"]).status() == 200
  (ann, bo, cy)
}

// Moves to the same time tomorrow, and lets the night's work finish.
pub fn pass_midnight() {
  move_clock(day)
  wait(5s)
}

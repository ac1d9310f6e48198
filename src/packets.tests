import tasks
import server/scenarios { anonymous, kill, move_clock, start, stored_rows }
import ./calendar { march }
import ./draw { Seed }
import ./scenes { editor, refusal, set_json, sign_up, with_server }
import ./state { Collector, Rarity, Slug, Sticker, StickerSet }

with scenarios

test "a packet has five copies, numbered in the order that they were found" {
  with_server(() => {
    _ = editor().post("/sets", set_json("birds", ["owl"]))
    expect anonymous().post("/packet", "").status() == 401

    first = sign_up("ann").post("/packet", "")
    expect first.status() == 201 and first.int_at("stickers.size") == 5
    expect first.json_at("stickers.0")
      == `{"sticker":"owl","serial":1,"name":"A owl","rarity":"common","set":"birds"}`
    expect sign_up("bo").post("/packet", "").int_at("stickers.4.serial") == 10
  })
}

test "asking again shows the same packet until midnight, even after a restart" {
  with_server(() => {
    (edna, ann) = (editor(), sign_up("ann"))
    _ = edna.post("/sets", set_json("birds", ["owl", "wren", "rook"]))
    first = ann.post("/packet", "")
    _ = edna.post("/sets", set_json("fish", ["cod"]))
    kill()
    start([])

    move_clock(14h + 58m)
    again = ann.post("/packet", "")
    expect again.status() == 200 and again.body == first.body

    move_clock(2m)
    next = ann.post("/packet", "")
    expect next.status() == 201 and next.text_at("date") == "2027-03-02"

    // Setting the clock back doesn't give that day again.
    move_clock(-1h)
    expect ann.post("/packet", "").body == first.body
  })
}

test "the day turns at midnight in the server's zone" {
  with_server(() => {
    kill()
    start(["TZ=JST-9"])
    ann = sign_up("ann")
    _ = editor().post("/sets", set_json("birds", ["owl"]))
    move_clock(5h + 58m)
    expect ann.post("/packet", "").text_at("date") == "2027-03-01"
    move_clock(2m)
    expect ann.post("/packet", "").text_at("date") == "2027-03-02"
  })
}

test "only sets that are in print are drawn, and with none the day's packet is kept" {
  with_server(() => {
    (edna, ann) = (editor(), sign_up("ann"))
    _ = edna.post("/sets", set_json("birds", ["owl"]))
    _ = edna.patch("/sets/birds", `{"in_print":false}`)
    expect refusal(ann.post("/packet", "")) == "409 nothing_in_print"

    _ = edna.post("/sets", set_json("fish", ["cod"]))
    packet = ann.post("/packet", "")
    expect packet.status() == 201 and not packet.contains("owl")
  })
}

test "whatever fails, requests at the same time open one packet between them" {
  with_server(() => {
    ann = sign_up("ann")
    _ = editor().post("/sets", set_json("birds", ["owl", "wren"]))
    replies = simulate(() => tasks.map_index(3, _ => ann.post("/packet", "")))

    packet = ann.post("/packet", "")
    expect replies.count(reply => reply.end is :status(201)) <= 1
    for reply in replies {
      if reply.end is :status(200 | 201) { expect reply.body == packet.body }
    }

    expect stored_rows("copies").size == 5
  })
}

// Opens a first packet from a set that has a sticker of each rarity, which is also its id.
fn first_packet(seed: u64, extras: List<Slug>) -> List<CopyId> {
  stickers = Rarity.all.map(rarity => Sticker { id: rarity.name, name: "S", rarity })
  date = march(1)
  var state = State {}
  state.sets.insert("all", StickerSet { title: "All", bonus: 1, stickers, extras })
  state.collectors.insert("ann", Collector { name: "Ann", seed: Seed(seed) })
  open(edit state, "ann", date)
  state.packets.get(("ann", date)) else panic("it has been opened")
}

test "extras change nothing in a packet" (seed: u64) {
  expect first_packet(seed, ["legendary", "common"]) == first_packet(seed, [])
}

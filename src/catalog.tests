import server/scenarios { anonymous }
import ./scenes { editor, refusal, set_json, sign_up, with_server }

with scenarios

test "only an editor can publish a set" {
  with_server(() => {
    birds = set_json("birds", ["owl", "wren"])
    expect anonymous().post("/sets", birds).status() == 401
    expect sign_up("ann").post("/sets", birds).status() == 403

    published = editor().post("/sets", birds)
    expect published.status() == 201
    expect published.json_at("stickers.1") == `{"id":"wren","name":"A wren","rarity":"common"}`
  })
}

test "no two sets or stickers share an id" {
  with_server(() => {
    edna = editor()
    expect edna.post("/sets", set_json("birds", ["owl"])).status() == 201
    expect refusal(edna.post("/sets", set_json("birds", ["wren"]))) == "409 set_exists"
    expect refusal(edna.post("/sets", set_json("night", ["bat", "owl"]))) == "409 sticker_exists"
    expect refusal(edna.post("/sets", set_json("night", ["bat", "bat"]))) == "400 repeated_sticker"
  })
}

test "a malformed set is refused" {
  with_server(() => {
    (edna, good) = (editor(), set_json("birds", ["owl"]))
    too_many = List.filled_by(51, i => "bird-{i}")
    for body in [
      set_json("birds", []),
      set_json("birds", too_many.map(id => id[..])),
      set_json("birds", ["Barn/Owl"]),
      set_json("", ["owl"]),
      good.replace("common", "shiny"),
      good.replace("100", "-1"),
      good.replace("All birds", " "),
    ] {
      expect edna.post("/sets", body).status() == 400
    }
  })
}

test "collectors can page through the sets" {
  with_server(() => {
    (edna, ann) = (editor(), sign_up("ann"))
    for id in ["fish", "birds", "moths"] { _ = edna.post("/sets", set_json(id, ["{id}-1"])) }

    first = ann.get("/sets?limit=2")
    expect first.text_at("items.0.id") == "birds" and first.int_at("items.size") == 2
    last = ann.get("/sets?from={first.text_at("next")}")
    expect last.text_at("items.0.id") == "moths" and last.json_at("next") == "null"
    expect ann.get("/sets/fish").text_at("stickers.0.id") == "fish-1"
    expect ann.get("/sets/cats").status() == 404
  })
}

test "only an editor can take a set out of print" {
  with_server(() => {
    (edna, ann, retire) = (editor(), sign_up("ann"), `{"in_print":false}`)
    _ = edna.post("/sets", set_json("birds", ["owl"]))
    expect ann.patch("/sets/birds", retire).status() == 403
    expect edna.patch("/sets/cats", retire).status() == 404
    expect ann.get("/sets/birds").json_at("in_print") == "true"

    expect edna.patch("/sets/birds", retire).status() == 200
    expect ann.get("/sets/birds").json_at("in_print") == "false"
  })
}

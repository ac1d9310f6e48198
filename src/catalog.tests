import server/scenarios { anonymous }
import ./scenes { editor, refusal, set_json, sign_up, with_server }

with scenarios

test "only an editor can publish a set" {
  with_server(() => {
    birds = set_json("birds", ["owl", "wren"])
    expect anonymous().post("/sets", birds).status() == 401
    expect sign_up("ann").post("/sets", birds).status() == 403

    published = editor().post("/sets", birds)
    expect published.status() == 201
    expect published.json_at("stickers.1") == `{"id":"wren","name":"A wren","rarity":"common"}`
  })
}

test "no two sets or stickers share an id" {
  with_server(() => {
    edna = editor()
    expect edna.post("/sets", set_json("birds", ["owl"])).status() == 201
    expect refusal(edna.post("/sets", set_json("birds", ["wren"]))) == "409 set_exists"
    expect refusal(edna.post("/sets", set_json("night", ["bat", "owl"]))) == "409 sticker_exists"
    expect refusal(edna.post("/sets", set_json("night", ["bat", "bat"]))) == "400 repeated_sticker"
  })
}

test "a malformed set is refused" {
  with_server(() => {
    (edna, good) = (editor(), set_json("birds", ["owl"]))
    too_many = List.filled_by(51, i => "bird-{i}")
    for body in [
      set_json("birds", []),
      set_json("birds", too_many.map(id => id[..])),
      set_json("birds", ["Barn/Owl"]),
      set_json("", ["owl"]),
      good.replace("common", "shiny"),
      good.replace("100", "-1"),
      good.replace("All birds", " "),
    ] {
      expect edna.post("/sets", body).status() == 400
    }
  })
}

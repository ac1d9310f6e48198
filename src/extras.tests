// Scenes of extras, which are made in catalog.stet and matter to albums and bonuses.
import tasks
import server/scenarios { anonymous, kill, Reply, start }
import ./birds { publish, with_set }
import ./scenes { editor, refusal, set_json, sign_up }

with scenarios

const four_birds = """
  \{"id": "birds", "title": "Birds", "bonus": 100, "stickers": [
    \{"id": "owl", "name": "Owl", "rarity": "common"},
    \{"id": "wren", "name": "Wren", "rarity": "common"},
    \{"id": "nightjar", "name": "Nightjar", "rarity": "rare"},
    \{"id": "kakapo", "name": "Kakapo", "rarity": "legendary"}]}
  """

fn make_extra(sticker: Str) -> Reply { editor().put("/sets/birds/extras/{sticker}", "") }

test "extras are shown in the set's order, and stay for good" {
  with_set(set_json("fish", ["cod"]), () => {
    (edna, extras) = (editor(), `["nightjar","kakapo"]`)
    expect edna.post("/sets", four_birds).json_at("extras") == "[]"
    expect make_extra("kakapo").status() == 200
    set = make_extra("nightjar")
    expect set.status() == 200 and set.json_at("extras") == extras
    expect set.int_at("stickers.size") == 4
    expect edna.get("/sets").json_at("items.0") == set.body
    expect edna.get("/sets/birds").body == set.body
    again = make_extra("kakapo")
    expect again.status() == 200 and again.body == set.body

    retired = edna.patch("/sets/birds", `{"in_print":false}`)
    expect retired.json_at("extras") == extras and make_extra("kakapo").body == retired.body
    kill()
    start([])
    expect edna.get("/sets/birds").body == retired.body
    expect make_extra("owl").json_at("extras") == `["owl","nightjar","kakapo"]`
    expect edna.get("/sets/fish").json_at("extras") == "[]"
  })
}

test "only an editor makes an extra, and only of a sticker in that set" {
  with_set(four_birds, () => {
    (edna, ann, long) = (editor(), sign_up("ann"), "x".repeat(4_000))
    _ = publish("moth", 2)
    expect anonymous().put("/sets/birds/extras/kakapo", "").status() == 401
    expect ann.put("/sets/birds/extras/kakapo", "").status() == 403
    for set in ["fish", long] {
      expect edna.put("/sets/{set}/extras/kakapo", "").status() == 404
    }

    for sticker in ["dodo", "moth-0", "Kakapo", long] { expect make_extra(sticker).status() == 404 }
    for set in ["birds", "moth"] { expect ann.get("/sets/{set}").json_at("extras") == "[]" }
  })
}

test "a page's last needed sticker can't be made an extra" {
  with_set(four_birds, () => {
    for sticker in ["wren", "nightjar", "kakapo"] { expect make_extra(sticker).status() == 200 }
    expect refusal(make_extra("owl")) == "409 last_needed"
    again = make_extra("wren")
    expect again.status() == 200 and again.json_at("extras") == `["wren","nightjar","kakapo"]`

    _ = publish("moth", 1)
    expect refusal(editor().put("/sets/moth/extras/moth-0", "")) == "409 last_needed"
  })
}

test "when every sticker is made an extra at once, one is refused" {
  with_set(four_birds, () => {
    (edna, stickers) = (editor(), ["owl", "wren", "nightjar", "kakapo"])
    statuses = simulate(
      only: [],
      () => tasks.map_index(4, i => edna.put("/sets/birds/extras/{stickers[i]}", "").status()),
    )
    expect statuses.sorted() == [200, 200, 200, 409]
    expect edna.get("/sets/birds").int_at("extras.size") == 3
  })
}

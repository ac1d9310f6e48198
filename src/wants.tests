import server/scenarios { anonymous, day, kill, move_clock, start }
import ./exact_copies { holding, with_birds }
import ./scenes { editor, log_in, publish, refusal, sign_up, want }

with scenarios

test "a list is shown as it was saved, with what's missing spelled out" {
  with_birds(() => {
    ann = holding("ann", "owl/1/pasted owl/2 owl/3")
    saved = want(ann, ["rook", "set:birds"])
    expect saved.status() == 200 and saved.json_at("wishes") == `["rook","set:birds"]`
    expect saved.json_at("missing") == `["rook","kakapo","nightjar","heron","wren"]`
    expect saved.json_at("keep") == "[]" and saved.text_at("last_night") == "2027-03-31"
    expect saved.json_at("trade_down") == "false" and saved.json_at("paste_on_arrival") == "false"

    kill()
    start([])
    expect ann.get("/wants").body == saved.body

    body = `{"wishes":["set:birds","wren","wren"],"keep":["owl"],"trade_down":true}`
    replaced = ann.put("/wants", body)
    expect replaced.json_at("wishes") == `["set:birds","wren","wren"]`
    expect replaced.json_at("missing") == `["kakapo","nightjar","heron","wren","rook"]`
    expect replaced.json_at("keep") == `["owl"]` and replaced.json_at("trade_down") == "true"
    expect ann.get("/wants").body == replaced.body
  })
}

test "a refusal leaves the old list alone" {
  with_birds(() => {
    ann = sign_up("ann")
    saved = want(ann, ["rook"])
    long = "x".repeat(60_000)
    for wish in [
      "set:fish",
      "dodo",
      "birds",
      "set:owl",
      "set:",
      "",
      "owl wren",
      long,
      "set:{long}",
    ] {
      expect refusal(want(ann, ["owl", wish])) == "400 unknown_sticker"
    }

    for body in [`{"wishes":["owl"],"keep":["dodo"]}`, `{"wishes":["owl"],"keep":["set:birds"]}`] {
      expect refusal(ann.put("/wants", body)) == "400 unknown_sticker"
    }

    for body in [`{"wishes":[]}`, `{}`, `{"wishes":"owl"}`, `{"wishes":["owl"],"trade_down":1}`] {
      expect ann.put("/wants", body).status() == 400
    }

    expect ann.get("/wants").body == saved.body
  })
}

test "a list names up to 200 different stickers, however often, and keeps up to 200" {
  with_birds(() => {
    ann = sign_up("ann")
    sets = ["ant", "bat", "cod", "doe"]
    stickers = sets.flat_map(set => publish(set, 50))
    wishes = sets.map(set => "set:{set}") + stickers
    expect want(ann, wishes).int_at("missing.size") == 200
    expect want(ann, wishes + ["owl"]).status() == 400

    body = json.object().put("wishes", ["owl"])
    expect ann.put("/wants", body.put("keep", stickers).finish()).int_at("keep.size") == 200
    expect ann.put("/wants", body.put("keep", stickers + ["owl"]).finish()).status() == 400
  })
}

test "only its collector sees a list or removes it" {
  with_birds(() => {
    ann = sign_up("ann")
    saved = want(ann, ["rook"])
    for other in [sign_up("bob"), editor()] {
      expect other.get("/wants").status() == 404 and other.delete("/wants").status() == 204
      expect want(other, ["wren"]).status() == 200
    }

    expect anonymous().get("/wants").status() == 401
    expect ann.get("/wants").body == saved.body
    expect ann.delete("/wants").status() == 204 and ann.get("/wants").status() == 404
  })
}

test "a list's last night is 30 days after its collector last saved it or opened a new packet" {
  with_birds(() => {
    (ann, bob) = (sign_up("ann"), sign_up("bob"))
    _ = want(ann, ["kakapo"])
    move_clock(day * 2)
    expect bob.post("/packet", "").status() == 201 and bob.get("/wants").status() == 404
    expect want(ann, []).status() == 400
    expect ann.get("/wants").text_at("last_night") == "2027-03-31"

    expect ann.post("/packet", "").status() == 201
    expect ann.get("/wants").text_at("last_night") == "2027-04-02"

    move_clock(day * 40)
    _ = editor().patch("/sets/birds", `{"in_print":false}`)
    expect log_in("ann").post("/packet", "").status() == 409
    expect log_in("ann").get("/wants").text_at("last_night") == "2027-04-02"
    expect want(log_in("ann"), ["kakapo"]).text_at("last_night") == "2027-05-12"
  })
}

import server/scenarios
import ./scenes { deal, pass_midnight, sign_up, three_in_a_circle, with_server }

with scenarios

test "a collector wakes to their own swaps and bonuses" {
  with_server(() => {
    (ann, bo, _) = three_in_a_circle()
    _ = ann.post("/copies/owl/2/paste", "")
    expect ann.get("/morning").body
      == `{"date":"2027-03-01","swaps":[],"bonuses":[],"opened_packet":true,"earlier":null}`
    expect ann.get("/morning?date=2027-03-02").json_at("bonuses") == "[]"

    pass_midnight()
    morning = ann.get("/morning")
    expect morning.int_at("swaps.size") == 1 and morning.text_at("swaps.0.got.sticker") == "wren"
    expect morning.json_at("bonuses") == `[{"set":"owl","points":100}]`
    expect morning.json_at("opened_packet") == "false"
    expect bo.get("/morning").json_at("bonuses") == "[]"
    expect sign_up("di").get("/morning").json_at("swaps") == "[]"
  })
}

test "someone who's been away can go back through the mornings that had news" {
  with_server(() => {
    (ann, _, _) = three_in_a_circle()
    for _ in 0..2 { pass_midnight() }
    deal(ann, "tern")
    _ = ann.post("/copies/tern/1/paste", "")
    for _ in 0..3 { pass_midnight() }

    expect ann.get("/morning").text_at("earlier") == "2027-03-04"
    expect ann.get("/morning?date=2027-03-04").text_at("earlier") == "2027-03-02"
    first = ann.get("/morning?date=2027-03-02")
    expect first.int_at("swaps.size") == 1 and first.json_at("earlier") == "null"
    expect ann.get("/morning?date=2027-02-30").status() == 400
  })
}

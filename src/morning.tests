import server/scenarios { day, kill, move_clock, start, wait }
import ./exact_copies { holding, with_birds }
import ./scenes { deal, offer, pass_midnight, publish, sign_up, three_in_a_circle, with_server }

with scenarios

test "a collector wakes to their own swaps and bonuses" {
  with_server(() => {
    (ann, bo, _) = three_in_a_circle()
    _ = ann.post("/copies/owl/2/paste", "")
    expect ann.get("/morning").body
      == `{"date":"2027-03-01","swaps":[],"bonuses":[],"opened_packet":true,"earlier":null}`
    expect ann.get("/morning?date=2027-03-02").json_at("bonuses") == "[]"

    pass_midnight()
    morning = ann.get("/morning")
    expect morning.int_at("swaps.size") == 1 and morning.text_at("swaps.0.got.sticker") == "wren"
    expect morning.json_at("bonuses") == `[{"set":"owl","points":100}]`
    expect morning.json_at("opened_packet") == "false"
    expect bo.get("/morning").json_at("bonuses") == "[]"
    expect sign_up("di").get("/morning").json_at("swaps") == "[]"
  })
}

test "someone who's been away can go back through the mornings that had news" {
  with_server(() => {
    (ann, _, _) = three_in_a_circle()
    for _ in 0..2 { pass_midnight() }
    deal(ann, "tern")
    _ = ann.post("/copies/tern/1/paste", "")
    for _ in 0..3 { pass_midnight() }

    expect ann.get("/morning").text_at("earlier") == "2027-03-04"
    expect ann.get("/morning?date=2027-03-04").text_at("earlier") == "2027-03-02"
    first = ann.get("/morning?date=2027-03-02")
    expect first.int_at("swaps.size") == 1 and first.json_at("earlier") == "null"
    expect ann.get("/morning?date=2027-02-30").status() == 400
  })
}

test "after missed midnights, a swap has the day of the restart and a bonus keeps its own" {
  with_birds(() => {
    _ = publish("moth", 1)
    (ann, bob) = (holding("ann", "owl/1 moth-0/1"), holding("bob", "wren/1"))
    _ = (offer(ann, "owl/1", ["wren"]), offer(bob, "wren/1", ["owl"]))
    expect ann.post("/copies/moth-0/1/paste", "").status() == 200
    kill()
    move_clock(day * 3)
    start([])
    wait(5s)

    today = ann.get("/morning")
    expect today.text_at("date") == "2027-03-04" and today.int_at("swaps.size") == 1
    expect today.json_at("bonuses") == "[]" and today.text_at("earlier") == "2027-03-02"
    earlier = ann.get("/morning?date=2027-03-02")
    expect earlier.json_at("swaps") == "[]"
    expect earlier.json_at("bonuses") == `[{"set":"moth","points":100}]`
  })
}

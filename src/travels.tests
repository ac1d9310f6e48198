import server/scenarios { day, move_clock, Reply, wait }
import ./scenes { items_of, offer, pass_midnight, three_in_a_circle, with_server }

with scenarios

fn describe(reply: Reply, list: Str) -> List<Text> {
  fields = ["night", "from", "gave.sticker", "to", "got.sticker"]
  items_of(reply, list).map(swap => fields.map(field => swap.text_at(field)).join(" "))
}

test "a copy's page tells who found it, and each hand that it has passed through" {
  with_server(() => {
    (ann, bo, cy) = three_in_a_circle()
    expect bo.get("/copies/owl/1").json_at("offer.wishes") == `["wren"]`
    pass_midnight()
    _ = offer(cy, "owl/1", ["wren"])
    _ = offer(bo, "wren/2", ["owl"])
    pass_midnight()
    _ = bo.post("/copies/owl/1/paste", "")

    owl = ann.get("/copies/owl/1")
    expect owl.text_at("found_by") == "ann" and owl.text_at("found_on") == "2027-03-01"
    expect owl.text_at("owner") == "bo" and owl.json_at("is_pasted") == "true"
    expect describe(owl, "travels.items")
      == ["2027-03-02 ann owl cy wren", "2027-03-03 cy owl bo wren"]
    expect ann.get("/copies/owl/2").int_at("travels.items.size") == 0
    expect ann.get("/copies/owl/6").status() == 404
  })
}

test "travels stay in order after a clock that was ahead is put right" {
  with_server(() => {
    (ann, bo, cy) = three_in_a_circle()
    move_clock(day * 3)
    wait(5s)
    move_clock(-day * 3)
    _ = offer(cy, "owl/1", ["wren"])
    _ = offer(bo, "wren/2", ["owl"])
    pass_midnight()

    owl = ann.get("/copies/owl/1")
    expect owl.text_at("owner") == "bo"
    expect describe(owl, "travels.items")
      == ["2027-03-04 ann owl cy wren", "2027-03-02 cy owl bo wren"]
  })
}

test "a circle lists its swaps in order" {
  with_server(() => {
    (ann, _, _) = three_in_a_circle()
    pass_midnight()
    id = ann.get("/copies/wren/1").text_at("travels.items.0.circle")
    expect describe(ann.get("/circles/{id}"), "items")
      == ["2027-03-02 ann owl cy wren", "2027-03-02 bo wren ann rook", "2027-03-02 cy rook bo owl"]

    expect ann.get("/circles/none").status() == 404
  })
}

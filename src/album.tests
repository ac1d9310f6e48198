import tasks
import server/scenarios
import ./scenes { deal, refusal, sign_up, with_server }

with scenarios

test "a pasted copy leaves the spares, and fills its slot on the page" {
  with_server(() => {
    ann = sign_up("ann")
    deal(ann, "owl")
    expect ann.get("/spares").json_at("items.0.fills_a_gap") == "true"
    expect ann.get("/album/owl").int_at("missing") == 1

    page = ann.post("/copies/owl/3/paste", "")
    expect page.int_at("missing") == 0 and page.int_at("slots.0.serial") == 3
    expect ann.get("/album").json_at("items.0") == page.body

    spares = ann.get("/spares")
    expect spares.int_at("items.size") == 4 and spares.int_at("items.2.card.serial") == 4
    expect spares.json_at("items.0.fills_a_gap") == "false"
  })
}

test "only its owner can paste a copy, and only into an empty slot" {
  with_server(() => {
    (ann, bo) = (sign_up("ann"), sign_up("bo"))
    deal(ann, "owl")
    expect refusal(bo.post("/copies/owl/1/paste", "")) == "403 not_yours"
    expect ann.post("/copies/owl/6/paste", "").status() == 404

    expect ann.post("/copies/owl/1/paste", "").status() == 200
    expect refusal(ann.post("/copies/owl/1/paste", "")) == "409 pasted"
    expect refusal(ann.post("/copies/owl/2/paste", "")) == "409 slot_filled"
    expect bo.get("/album/owl").json_at("slots.0.serial") == "null"
    expect bo.get("/spares").int_at("items.size") == 0
    expect bo.get("/album/cats").status() == 404
  })
}

test "when two copies race for one slot, one is pasted" {
  with_server(() => {
    ann = sign_up("ann")
    deal(ann, "owl")
    statuses = simulate(
      only: [],
      () => tasks.map_index(2, i => ann.post("/copies/owl/{i + 1}/paste", "").status()),
    )
    expect statuses.sorted() == [200, 409]
    expect ann.get("/spares").int_at("items.size") == 4
  })
}

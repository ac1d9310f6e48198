import server/scenarios { day, move_clock, TestClient }
import ./exact_copies { holding, with_birds }
import ./scenes { deal, log_in, offer, pass_midnight, refusal, sign_up, with_server }

with scenarios

// Returns Ann, who has five owls, and Bo, who has five wrens. Cy has the rooks.
fn two_collectors() -> (TestClient, TestClient) {
  (ann, bo) = (sign_up("ann"), sign_up("bo"))
  deal(ann, "owl")
  deal(bo, "wren")
  deal(sign_up("cy"), "rook")
  (ann, bo)
}

test "anyone can see an offer, until it's withdrawn or its copy is pasted" {
  with_server(() => {
    (ann, bo) = two_collectors()
    for spare in ["owl/1", "owl/2"] { expect offer(ann, spare, ["wren", "rook"]).status() == 200 }
    expect offer(bo, "wren/1", ["owl"]).status() == 200
    expect bo.get("/offers").int_at("items.size") == 3

    owls = bo.get("/offers?sticker=owl")
    expect owls.int_at("items.size") == 2 and owls.text_at("items.0.owner") == "ann"
    expect ann.get("/spares").json_at("items.0.offer.wishes") == `["wren","rook"]`

    expect ann.delete("/copies/owl/1/offer").status() == 204
    expect ann.post("/copies/owl/2/paste", "").status() == 200
    expect bo.get("/offers?sticker=owl").int_at("items.size") == 0
  })
}

test "an offer that's replaced goes to the back of the queue" {
  with_server(() => {
    (ann, _) = two_collectors()
    for spare in ["owl/1", "owl/2"] { _ = offer(ann, spare, ["wren"]) }
    _ = offer(ann, "owl/1", ["rook"])

    offers = ann.get("/offers")
    expect offers.int_at("items.size") == 2 and offers.int_at("items.1.card.serial") == 1
    expect offers.json_at("items.1.offer.wishes") == `["rook"]`
  })
}

test "only its owner can offer a copy or withdraw it, and never a pasted one" {
  with_server(() => {
    (ann, bo) = two_collectors()
    _ = offer(ann, "owl/1", ["wren"])
    expect refusal(offer(bo, "owl/2", ["rook"])) == "403 not_yours"
    expect refusal(bo.delete("/copies/owl/1/offer")) == "403 not_yours"

    _ = ann.post("/copies/owl/2/paste", "")
    expect refusal(offer(ann, "owl/2", ["wren"])) == "409 pasted"
    expect refusal(ann.delete("/copies/owl/2/offer")) == "409 pasted"
  })
}

test "wishes are for real stickers that the collector lacks" {
  with_server(() => {
    (ann, _) = two_collectors()
    expect offer(ann, "owl/1", []).status() == 400
    expect refusal(offer(ann, "owl/1", ["wren", "wren"])) == "400 repeated_wish"
    expect refusal(offer(ann, "owl/1", ["wren", "dodo"])) == "400 unknown_sticker"
    expect refusal(offer(ann, "owl/1", ["wren", "owl"])) == "409 already_owned"
    expect ann.get("/offers").int_at("items.size") == 0
  })
}

test "a collector can offer 30 spares at once" {
  with_server(() => {
    (ann, _) = two_collectors()
    for _ in 0..6 {
      move_clock(day)
      deal(ann, "owl")
    }

    for serial in 1..=30 { expect offer(ann, "owl/{serial}", ["wren"]).status() == 200 }
    expect refusal(offer(ann, "owl/31", ["wren"])) == "409 too_many_offers"
    expect offer(ann, "owl/30", ["rook"]).status() == 200
  })
}

test "sending an offer again starts its 30 nights again, unless that's refused" {
  with_birds(() => {
    ann = holding("ann", "owl/1 owl/2")
    for spare in ["owl/1", "owl/2"] { expect offer(ann, spare, ["wren"]).status() == 200 }
    move_clock(day * 9)
    pass_midnight()
    expect offer(ann, "owl/1", ["wren"]).text_at("offer.last_night") == "2027-04-10"
    expect refusal(offer(ann, "owl/2", ["dodo"])) == "400 unknown_sticker"

    // These are 30 and 31 March.
    move_clock(day * 18)
    pass_midnight()
    expect ann.get("/offers").int_at("items.size") == 2
    pass_midnight()
    left = log_in("ann").get("/offers")
    expect left.int_at("items.size") == 1 and left.int_at("items.0.card.serial") == 1
  })
}

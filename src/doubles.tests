import server/scenarios { day, move_clock }
import ./birds { doubles_of, holding, publish, want, with_birds }
import ./scenes { log_in, offer }

with scenarios

test "a double is the highest-numbered unpasted copy, unless its sticker is kept" {
  with_birds(() => {
    ann = holding("ann", "owl/1/pasted owl/2 owl/3")
    expect want(ann, ["rook", "set:birds"]).json_at("doubles")
      == `[{"sticker":"owl","serial":3,"name":"Owl","rarity":"common","set":"birds"}]`
    _ = ann.put("/wants", `{"wishes":["rook","set:birds"],"keep":["owl"]}`)
    expect doubles_of(ann) == ""

    bob = holding("bob", "owl/9 owl/10 owl/11/pasted wren/1 rook/1/pasted")
    _ = want(bob, ["kakapo"])
    expect doubles_of(bob) == "owl/10"
  })
}

test "copies that are offered by hand are set aside, and doubles aren't shown as offers" {
  with_birds(() => {
    ann = holding("ann", "owl/1 owl/2 owl/3")
    before = (ann.get("/spares").body, ann.get("/offers").body, ann.get("/copies/owl/3").body)
    _ = want(ann, ["rook"])
    expect (ann.get("/spares").body, ann.get("/offers").body, ann.get("/copies/owl/3").body)
      == before

    _ = offer(ann, "owl/3", ["wren"])
    expect doubles_of(ann) == "owl/2"
    _ = offer(ann, "owl/1", ["wren"])
    expect doubles_of(ann) == ""
  })
}

test "a double is only offered if something missing is as rare, unless the list trades down" {
  with_birds(() => {
    ann = holding("ann", "owl/1 owl/2 heron/1 heron/2 nightjar/1 nightjar/2 kakapo/1")
    _ = want(ann, ["kakapo", "wren"])
    expect doubles_of(ann) == "owl/2"
    _ = ann.put("/wants", `{"wishes":["kakapo","wren"],"trade_down":true}`)
    expect doubles_of(ann) == "nightjar/2 heron/2 owl/2"
    _ = ann.put("/wants", `{"wishes":["kakapo"],"trade_down":true}`)
    expect doubles_of(ann) == ""
  })
}

test "doubles fill the places that hand offers leave, rarest first and then by sticker" {
  with_birds(() => {
    moths = publish("moth", 30).map(sticker => "{sticker}/1")
    ann = holding("ann", "rook/1 rook/2 owl/1 owl/2 heron/1 heron/2 {moths.join(" ")}")
    _ = want(ann, ["kakapo"])
    for spare in moths[..28] { expect offer(ann, spare, ["wren"]).status() == 200 }
    expect doubles_of(ann) == "heron/2 owl/2"
    expect offer(ann, moths[28], ["wren"]).status() == 200 and doubles_of(ann) == "heron/2"
    expect offer(ann, moths[29], ["wren"]).status() == 200 and doubles_of(ann) == ""
  })
}

test "a list shows no doubles once its last night has passed" {
  with_birds(() => {
    _ = want(holding("ann", "owl/1 owl/2"), ["wren"])
    move_clock(day * 29)
    expect doubles_of(log_in("ann")) == "owl/2"

    // These are 31 March and 1 April.
    for _ in 0..2 {
      move_clock(day)
      expect doubles_of(log_in("ann")) == ""
    }
  })
}

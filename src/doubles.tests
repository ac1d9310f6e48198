import server/scenarios { checkpoint, day, move_clock, stored_rows, wait }
import ./calendar { march }
import ./exact_copies { holding, with_birds }
import ./scenes { doubles_of, editor, log_in, offer, pass_midnight, publish, spares, want }
import ./state { Sticker, StickerCopy, StickerSet }

with scenarios

test "a double is the highest-numbered unpasted copy, unless its sticker is kept" {
  with_birds(() => {
    ann = holding("ann", "owl/1/pasted owl/2 owl/3")
    expect want(ann, ["rook", "set:birds"]).json_at("doubles")
      == `[{"sticker":"owl","serial":3,"name":"A owl","rarity":"common","set":"birds"}]`
    _ = ann.put("/wants", `{"wishes":["rook","set:birds"],"keep":["owl"]}`)
    expect doubles_of(ann) == ""

    bob = holding("bob", "owl/9 owl/10 owl/11/pasted wren/1 rook/1/pasted")
    _ = want(bob, ["kakapo"])
    expect doubles_of(bob) == "owl/10"
  })
}

test "copies that are offered by hand are set aside, and doubles aren't shown as offers" {
  with_birds(() => {
    ann = holding("ann", "owl/1 owl/2 owl/3")
    before = (ann.get("/spares").body, ann.get("/offers").body, ann.get("/copies/owl/3").body)
    _ = want(ann, ["rook"])
    expect (ann.get("/spares").body, ann.get("/offers").body, ann.get("/copies/owl/3").body)
      == before

    _ = offer(ann, "owl/3", ["wren"])
    expect doubles_of(ann) == "owl/2"
    _ = offer(ann, "owl/1", ["wren"])
    expect doubles_of(ann) == ""
  })
}

test "a double is only offered if something missing is as rare, unless the list trades down" {
  with_birds(() => {
    ann = holding("ann", "owl/1 owl/2 heron/1 heron/2 nightjar/1 nightjar/2 kakapo/1")
    _ = want(ann, ["kakapo", "wren"])
    expect doubles_of(ann) == "owl/2"
    _ = ann.put("/wants", `{"wishes":["kakapo","wren"],"trade_down":true}`)
    expect doubles_of(ann) == "nightjar/2 heron/2 owl/2"
    _ = ann.put("/wants", `{"wishes":["kakapo"],"trade_down":true}`)
    expect doubles_of(ann) == ""
  })
}

test "doubles fill the places that hand offers leave, rarest first and then by sticker" {
  with_birds(() => {
    moths = publish("moth", 30).map(sticker => "{sticker}/1")
    ann = holding("ann", "rook/1 rook/2 owl/1 owl/2 heron/1 heron/2 {moths.join(" ")}")
    _ = want(ann, ["kakapo"])
    for spare in moths[..28] { expect offer(ann, spare, ["wren"]).status() == 200 }
    expect doubles_of(ann) == "heron/2 owl/2"
    expect offer(ann, moths[28], ["wren"]).status() == 200 and doubles_of(ann) == "heron/2"
    expect offer(ann, moths[29], ["wren"]).status() == 200 and doubles_of(ann) == ""
  })
}

test "a list shows no doubles once its last night has passed" {
  with_birds(() => {
    _ = want(holding("ann", "owl/1 owl/2"), ["wren"])
    move_clock(day * 29)
    expect doubles_of(log_in("ann")) == "owl/2"

    // These are 31 March and 1 April.
    for _ in 0..2 {
      move_clock(day)
      expect doubles_of(log_in("ann")) == ""
    }
  })
}

test "doubles and hand offers meet in one circle, once, whatever fails" {
  set_time_limit(120s)
  with_birds(() => {
    ann = holding("ann", "owl/1/pasted owl/2")
    (bob, cy) = (holding("bob", "wren/1 wren/2"), holding("cy", "rook/1"))
    _ = ann.put("/wants", `{"wishes":["wren"],"paste_on_arrival":true}`)
    _ = want(bob, ["rook"])
    _ = offer(cy, "rook/1", ["owl"])
    simulate(pass_midnight)
    wait(2m)
    expect stored_rows("swaps").size == 3
    expect spares(ann) == "" and ann.get("/album/birds").int_at("slots.1.serial") == 2
    expect spares(bob) == "rook/1 wren/1" and spares(cy) == "owl/2"
    for lister in [ann, bob] { expect lister.get("/wants").json_at("missing") == "[]" }

    morning = ann.get("/morning")
    expect morning.text_at("swaps.0.to") == "cy"
      and morning.text_at("swaps.0.got.sticker") == "wren"
    expect cy.get("/circles/{morning.text_at("swaps.0.circle")}").int_at("items.size") == 3
    expect cy.get("/copies/wren/2").text_at("travels.items.0.from") == "bob"
  })
}

test "a list leaves a last copy, even when a hand offer takes the other" {
  with_birds(() => {
    (ann, bob, cy) =
      (holding("ann", "owl/1 owl/2"), holding("bob", "wren/1"), holding("cy", "rook/1"))
    _ = offer(ann, "owl/1", ["wren"])
    _ = want(ann, ["rook"])
    _ = offer(bob, "wren/1", ["owl"])
    _ = offer(cy, "rook/1", ["owl"])
    expect doubles_of(ann) == ""
    for _ in 0..2 {
      pass_midnight()
      expect spares(ann) == "owl/2 wren/1" and spares(bob) == "owl/1" and spares(cy) == "rook/1"
    }
  })
}

test "a double only goes for a commoner sticker if its list trades down" {
  with_birds(() => {
    (ann, bob) = (holding("ann", "nightjar/1/pasted nightjar/2"), holding("bob", "wren/1"))
    _ = want(ann, ["wren", "kakapo"])
    _ = offer(bob, "wren/1", ["nightjar"])
    expect doubles_of(ann) == "nightjar/2"
    pass_midnight()
    expect stored_rows("swaps").is_empty()

    _ = ann.put("/wants", `{"wishes":["wren","kakapo"],"trade_down":true}`)
    pass_midnight()
    expect spares(ann) == "wren/1" and spares(bob) == "nightjar/2"
  })
}

test "of one sticker, hand offers go first, and then the double with the lowest serial" {
  with_birds(() => {
    (ann, bob) = (holding("ann", "owl/1/pasted owl/5"), holding("bob", "owl/2/pasted owl/4"))
    (cy, dee) = (holding("cy", "owl/6"), holding("dee", "wren/1"))
    for lister in [ann, bob] { _ = want(lister, ["wren"]) }
    cy_offers = each(true, false)
    if cy_offers { _ = offer(cy, "owl/6", ["wren"]) }
    _ = offer(dee, "wren/1", ["owl"])
    pass_midnight()
    expect dee.get("/copies/wren/1").text_at("owner") == if cy_offers { "cy" } else { "bob" }
    expect spares(dee) == if cy_offers { "owl/6" } else { "owl/4" }
  })
}

test "wishes that nobody offers are skipped, and one wish costs only one double" {
  with_birds(() => {
    ann = holding("ann", "owl/1/pasted owl/2 rook/1/pasted rook/2")
    (bob, cy) = (holding("bob", "wren/1"), holding("cy", "wren/2"))
    _ = want(ann, publish("moth", 24) + ["wren"])
    _ = offer(bob, "wren/1", ["owl", "rook"])
    _ = offer(cy, "wren/2", ["owl", "rook"])
    pass_midnight()
    expect spares(ann) == "rook/2 wren/1" and spares(bob) == "owl/2"
    expect ann.get("/offers").int_at("items.size") == 1
    expect ann.get("/offers").text_at("items.0.owner") == "cy"
  })
}

test "a double has 20 wishes, which other lists' doubles count toward" {
  with_birds(() => {
    count = each(19, 20)
    moths = publish("moth", count)
    _ = want(holding("cy", moths.map(moth => "{moth}/1 {moth}/2").join(" ")), ["kakapo"])
    (ann, bob) = (holding("ann", "owl/1/pasted owl/2"), holding("bob", "wren/1"))
    _ = want(ann, ["owl", "set:moth", "wren"])
    _ = offer(bob, "wren/1", ["owl"])
    pass_midnight()
    expect spares(ann) == if count == 19 { "wren/1" } else { "owl/2" }
  })
}

test "a list trades on its last night, and then rests until a packet is opened" {
  with_birds(() => {
    _ = holding("bob", "wren/1")
    _ = want(holding("ann", "owl/1/pasted owl/2"), ["wren"])
    is_in_time = each(true, false)
    move_clock(day * if is_in_time { 29 } else { 30 })
    wait(1m)
    _ = offer(log_in("bob"), "wren/1", ["owl"])
    pass_midnight()
    expect spares(log_in("ann")) == if is_in_time { "wren/1" } else { "owl/2" }
    if is_in_time { return }

    // On 5 April, she opens a packet of five moths, which Bob doesn't want.
    for _ in 0..4 { pass_midnight() }
    ann = log_in("ann")
    _ = editor().patch("/sets/birds", `{"in_print":false}`)
    _ = publish("moth", 1)
    expect ann.post("/packet", "").text_at("date") == "2027-04-05"
      and spares(log_in("bob")) == "wren/1"
    expect ann.get("/wants").text_at("last_night") == "2027-05-05"
    expect doubles_of(ann) == "moth-0/5 owl/2"
    pass_midnight()
    expect spares(log_in("bob")) == "owl/2"
  })
}

test "what a double wins can finish a page by morning" {
  with_birds(() => {
    _ = publish("moth", 1)
    (ann, bob) = (holding("ann", "owl/1 owl/2"), holding("bob", "moth-0/1 moth-0/2"))
    _ = ann.put("/wants", `{"wishes":["set:moth"],"paste_on_arrival":true}`)
    _ = want(bob, ["set:birds"])
    pass_midnight()
    expect ann.get("/morning").json_at("bonuses") == `[{"set":"moth","points":100}]`
  })
}

test "a list that's removed as the exchange is held either trades first or doesn't trade" {
  with_birds(() => {
    (ann, bob) = (holding("ann", "owl/1 owl/2"), holding("bob", "wren/1 wren/2"))
    _ = (want(ann, ["wren"]), want(bob, ["owl"]))
    move_clock(24h - Duration.from_ms(checkpoint().at % 86_400_000) - 5s)
    lead = each(-2s, -1ms, 0ms, 20ms, 2s)
    had = simulate(only: [], () => {
      wait(5s + lead)
      expect ann.delete("/wants").status() == 204
      spares(ann)
    })

    wait(5s)
    expect spares(ann) == had
    expect (had, spares(bob)) is ("owl/1 owl/2", "wren/1 wren/2") | ("owl/1 wren/2", "owl/2 wren/1")
    if lead == -2s { expect had == "owl/1 owl/2" }
    if lead == 2s { expect had == "owl/1 wren/2" }
  })
}

// Ann has doubles of a bat, a cod and a doe, and Bob of a bat and an eel. Each lists them all.
fn two_lists(night: Date) -> State {
  var state = State {}
  ids: List<Slug> = ["ant", "bat", "cod", "doe", "eel"]
  stickers = ids.map(id => Sticker { id, name: id, rarity: :common })
  state.sets.insert("zoo", StickerSet { title: "Zoo", bonus: 1, stickers })
  for (owner, held) in [("bob", "bat eel"), ("ann", "bat cod doe")] {
    state.wants.insert(owner, WantList { written: "set:zoo", stickers: ids, last_night: night })
    for sticker in "{held} {held}".words() {
      id = CopyId { sticker, serial: state.copies_printed(sticker) + 1 }
      state.copies.insert(id, StickerCopy { owner, finder: owner, found_on: night })
    }
  }

  state
}

test "when the exchange is full, lists take turns, and a double that waits isn't wished for" {
  night = march(2)
  expected = [
    "",
    "bat/2:ant",
    "bat/2:ant bat/4:ant",
    "bat/2:ant,cod bat/4:ant cod/2:ant",
    "bat/2:ant,cod bat/4:ant,eel cod/2:ant,eel eel/2:ant,cod",
    "bat/2:ant,cod,doe bat/4:ant,eel cod/2:ant,eel doe/2:ant,eel eel/2:ant,cod,doe",
  ]

  room = each(0..=6)
  found = for_night(two_lists(night), night, [CopyId { sticker: "ant", serial: 1 }], 1 + room)
  expect found.map(it => "{it.id.sticker}/{it.id.serial}:{it.wishes.join(",")}").join(" ")
    == expected[min(room, 5)]
}

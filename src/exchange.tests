import tasks
import server/scenarios { checkpoint, day, kill, move_clock, start, stored_rows, wait }
import ./exact_copies { holding, with_birds }
import ./scenes {
  deal, editor, log_in, offer, pass_midnight, set_json, sign_up, spares, three_in_a_circle,
  with_server,
}

with scenarios

test "at midnight, and no sooner, the stickers go around the circle" {
  with_server(() => {
    (ann, bo, cy) = three_in_a_circle()
    move_clock(14h + 58m)
    wait(30s)
    expect stored_rows("swaps").is_empty()

    wait(2m)
    expect spares(ann) == "owl/2 owl/3 owl/4 owl/5 wren/1"
    expect spares(bo) == "rook/1 wren/2 wren/3 wren/4 wren/5"
    expect spares(cy) == "owl/1 rook/2 rook/3 rook/4 rook/5"
    expect ann.get("/offers").int_at("items.size") == 0
  })
}

test "a better wish is filled first, and so is an older offer" {
  with_server(() => {
    (ann, bo, cy) = three_in_a_circle()
    _ = offer(bo, "wren/1", ["owl"])
    _ = offer(cy, "rook/4", ["owl"])
    _ = offer(cy, "rook/1", ["owl"])
    is_rook_best = each(false, true)
    _ = offer(ann, "owl/1", if is_rook_best { ["rook", "wren"] } else { ["wren", "rook"] })
    pass_midnight()
    expect spares(ann) == "owl/2 owl/3 owl/4 owl/5 {if is_rook_best { "rook/4" } else { "wren/1" }}"
  })
}

test "pasting a copy breaks its circle, and the other offers wait for another night" {
  with_server(() => {
    (ann, bo, _) = three_in_a_circle()
    _ = bo.post("/copies/wren/1/paste", "")
    pass_midnight()
    expect stored_rows("swaps").is_empty() and ann.get("/offers").int_at("items.size") == 2

    _ = offer(bo, "wren/2", ["rook"])
    pass_midnight()
    expect spares(ann) == "owl/2 owl/3 owl/4 owl/5 wren/2"
    expect bo.get("/album/wren").int_at("slots.0.serial") == 1
  })
}

test "a wish that has come true isn't filled again, that night or later" {
  with_server(() => {
    (ann, bo, cy) = three_in_a_circle()
    _ = offer(ann, "owl/2", ["wren"])
    _ = offer(bo, "wren/2", ["owl"])
    _ = cy.delete("/copies/rook/1/offer")
    _ = offer(bo, "wren/1", ["owl"])
    for _ in 0..2 {
      pass_midnight()
      expect spares(ann) == "owl/2 owl/3 owl/4 owl/5 wren/2"
    }
  })
}

test "nor is one for a sticker that turned up in a packet" {
  with_server(() => {
    (ann, bo, _) = three_in_a_circle()
    _ = bo.delete("/copies/wren/1/offer")
    pass_midnight()
    deal(ann, "wren")
    _ = offer(bo, "wren/1", ["rook"])
    pass_midnight()
    expect stored_rows("swaps").is_empty()
  })
}

test "an exchange that was missed is held when the server starts" {
  with_server(() => {
    (ann, _, _) = three_in_a_circle()
    kill()
    move_clock(day * 3)
    start([])
    wait(5s)
    expect spares(ann) == "owl/2 owl/3 owl/4 owl/5 wren/1"
  })
}

test "whatever fails at midnight, the circle is swapped once" {
  with_server(() => {
    (ann, bo, cy) = three_in_a_circle()
    simulate(pass_midnight)
    wait(2m)
    expect stored_rows("swaps").size == 3
    expect spares(ann) == "owl/2 owl/3 owl/4 owl/5 wren/1"
    expect spares(bo) == "rook/1 wren/2 wren/3 wren/4 wren/5"
    expect spares(cy) == "owl/1 rook/2 rook/3 rook/4 rook/5"
  })
}

test "a paste that races with the exchange either stops the circle or is refused" {
  with_server(() => {
    (ann, bo, _) = three_in_a_circle()
    to_midnight = 24h - Duration.from_ms(checkpoint().at % 86_400_000)
    move_clock(to_midnight - 5s)

    // A simulation resumes tasks a little late, so only the first of these is sure to be in time.
    lead = each(-2s, -20ms, -1ms, 0ms, 20ms)
    status = simulate(only: [], () => {
      wait(5s + lead)
      bo.post("/copies/wren/1/paste", "").status()
    })

    wait(5s)
    if lead == -2s { expect status == 200 }
    if status == 200 {
      expect stored_rows("swaps").is_empty() and bo.get("/album/wren").int_at("missing") == 0
    } else {
      expect status == 403 and spares(ann) == "owl/2 owl/3 owl/4 owl/5 wren/1"
    }
  })
}

test "a sticker that's pasted on arrival can finish a page by morning" {
  with_server(() => {
    (ann, bo, _) = three_in_a_circle()
    _ = ann.put("/copies/owl/1/offer", `{"wishes":["wren"],"paste_on_arrival":true}`)
    pass_midnight()
    expect ann.get("/album/wren").int_at("slots.0.serial") == 1
    expect ann.get("/morning").json_at("bonuses") == `[{"set":"wren","points":100}]`
    expect bo.get("/album/rook").int_at("missing") == 1
  })
}

test "two arrivals that finish one page earn one bonus" {
  with_server(() => {
    (ann, bo, cy, edna) = (sign_up("ann"), sign_up("bo"), sign_up("cy"), editor())
    deal(ann, "owl")
    _ = edna.post("/sets", set_json("fish", ["cod", "eel"]))
    for (holder, fish) in [(bo, "cod"), (cy, "eel")] {
      while not spares(holder).contains(fish) {
        _ = holder.post("/packet", "")
        pass_midnight()
      }

      spare =
        spares(holder).words().first_where(each => each.starts_with(fish)) else panic("it's there")
      _ = offer(holder, spare, ["owl"])
    }

    for serial in 1..=2 {
      _ = ann.put("/copies/owl/{serial}/offer", `{"wishes":["cod","eel"],"paste_on_arrival":true}`)
    }

    pass_midnight()
    morning = ann.get("/morning")
    expect morning.int_at("swaps.size") == 2
    expect morning.json_at("bonuses") == `[{"set":"fish","points":100}]`
  })
}

test "an offer takes part on its last night, and then lapses" {
  with_server(() => {
    (ann, bo, _) = three_in_a_circle()
    _ = ann.delete("/copies/owl/1/offer")
    _ = offer(bo, "wren/1", ["owl"])
    expect ann.get("/offers").text_at("items.0.offer.last_night") == "2027-03-31"

    move_clock(day * 28)
    pass_midnight()
    _ = offer(ann, "owl/1", ["wren"])
    expect ann.get("/offers").int_at("items.size") == 3

    // Bo's offer is filled, and Cy's isn't.
    pass_midnight()
    expect spares(log_in("ann")) == "owl/2 owl/3 owl/4 owl/5 wren/1"
    expect log_in("ann").get("/offers").int_at("items.size") == 0
    expect spares(log_in("cy")) == "rook/1 rook/2 rook/3 rook/4 rook/5"
  })
}

test "an offer whose last night passed while the server was down isn't traded" {
  with_server(() => {
    _ = three_in_a_circle()
    kill()
    move_clock(day * 31)
    start([])
    wait(5s)
    expect stored_rows("swaps").is_empty()
      and log_in("ann").get("/offers").int_at("items.size") == 0
  })
}

test "a collector's offers don't make room for each other" {
  with_birds(() => {
    (ann, bob, cy) =
      (holding("ann", "owl/1 owl/2"), holding("bob", "wren/1"), holding("cy", "rook/1"))
    _ = (offer(ann, "owl/1", ["wren", "rook"]), offer(ann, "owl/2", ["wren"]))
    _ = (offer(bob, "wren/1", ["owl"]), offer(cy, "rook/1", ["owl"]))
    pass_midnight()
    expect spares(ann) == "owl/2 wren/1" and spares(bob) == "owl/1" and spares(cy) == "rook/1"
    expect ann.get("/offers").int_at("items.size") == 2
  })
}

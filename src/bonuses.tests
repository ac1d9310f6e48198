import server/scenarios { kill, move_clock, start, TestClient, wait }
import ./calendar { march }
import ./scenes {
  deal, editor, leaderboard, pass_midnight, set_json, sign_up, three_in_a_circle, with_server,
}

with scenarios

fn leaders(client: TestClient) -> List<Text> {
  leaderboard(client).map(it => "{it.rank} {it.name} {it.points}")
}

test "whatever fails, a finished page's bonus is paid once, at midnight" {
  with_server(() => {
    ann = sign_up("ann")
    deal(ann, "owl")
    expect ann.post("/copies/owl/1/paste", "").text_at("bonus_status") == "due"
    wait(5s)
    expect leaders(ann) == ["1 edna 0", "1 ann 0"]

    simulate(pass_midnight)
    wait(2m)
    expect ann.get("/album/owl").text_at("bonus_status") == "paid"
    pass_midnight()
    expect leaders(ann) == ["1 ann 100", "2 edna 0"]
  })
}

test "a bonus waits for its midnight, even if the clock is set back" {
  with_server(() => {
    ann = sign_up("ann")
    deal(ann, "owl")
    _ = ann.post("/copies/owl/1/paste", "")
    for (move, status) in [(14h + 56m, "due"), (-1h, "due"), (1h, "paid")] {
      move_clock(move)
      wait(2m)
      expect ann.get("/album/owl").text_at("bonus_status") == status
    }
  })
}

// The rules and the code both ask days.stet when midnight is, so no proof covers that.
test "swaps and bonuses come at midnight in the server's zone" {
  with_server(() => {
    kill()
    start(["TZ=JST-9"])
    (ann, _, _) = three_in_a_circle()
    _ = ann.post("/copies/owl/2/paste", "")
    move_clock(5h + 56m)
    for count in [0, 1] {
      wait(2m + 30s)
      morning = ann.get("/morning?date=2027-03-02")
      expect morning.int_at("swaps.size") == count and morning.int_at("bonuses.size") == count
    }
  })
}

test "a payment that starts too soon is put off" {
  night = march(2)
  var state = State {}, tx = saved_state.fake_tx("", night.start_of_day() - 1ms)
  award = Award { winner: "ann", points: 100, night, due: night.start_of_day() }
  state.awards.insert(("ann", "birds"), award)
  expect pay(edit state, edit tx, ("ann", "birds")) fails error.Error { .. }
}

test "a page with a gap earns nothing, even if a spare would fill it" {
  with_server(() => {
    ann = sign_up("ann")
    _ = editor().post("/sets", set_json("birds", ["owl", "wren"]))
    while ["owl", "wren"].any(sticker => ann.get("/copies/{sticker}/1").status() == 404) {
      _ = ann.post("/packet", "")
      pass_midnight()
    }

    expect ann.post("/copies/owl/1/paste", "").text_at("bonus_status") == "unearned"
    pass_midnight()
    expect leaders(ann) == ["1 edna 0", "1 ann 0"]

    _ = ann.post("/copies/wren/1/paste", "")
    pass_midnight()
    expect leaders(ann) == ["1 ann 100", "2 edna 0"]
  })
}

test "bonuses add up, and equal scores share a rank" {
  with_server(() => {
    (ann, bo, cy) = (sign_up("ann"), sign_up("bo"), sign_up("cy"))
    for (collector, sticker) in [(ann, "owl"), (bo, "wren"), (cy, "rook"), (cy, "tern")] {
      deal(collector, sticker)
      _ = collector.post("/copies/{sticker}/1/paste", "")
      pass_midnight()
    }

    expect leaders(ann) == ["1 cy 200", "2 ann 100", "2 bo 100", "4 edna 0"]
  })
}

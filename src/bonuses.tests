import server/scenarios { TestClient, wait }
import ./scenes { deal, editor, pass_midnight, set_json, sign_up, with_server }

with scenarios

fn leaders(client: TestClient) -> List<Text> {
  reply = client.get("/leaderboard")
  List.filled_by(reply.int_at("items.size"), i => {
    "{reply.int_at("items.{i}.rank")} {reply.text_at("items.{i}.name")} {reply.int_at("items.{i}.points")}"
  })
}

test "whatever fails, a finished page's bonus is paid once, at midnight" {
  with_server(() => {
    ann = sign_up("ann")
    deal(ann, "owl")
    expect ann.post("/copies/owl/1/paste", "").text_at("bonus_status") == "due"
    wait(5s)
    expect leaders(ann) == ["1 edna 0", "1 ann 0"]

    simulate(pass_midnight)
    wait(2m)
    expect ann.get("/album/owl").text_at("bonus_status") == "paid"
    pass_midnight()
    expect leaders(ann) == ["1 ann 100", "2 edna 0"]
  })
}

test "a page with a gap earns nothing, even if a spare would fill it" {
  with_server(() => {
    ann = sign_up("ann")
    _ = editor().post("/sets", set_json("birds", ["owl", "wren"]))
    while ["owl", "wren"].any(sticker => ann.get("/copies/{sticker}/1").status() == 404) {
      _ = ann.post("/packet", "")
      pass_midnight()
    }

    expect ann.post("/copies/owl/1/paste", "").text_at("bonus_status") == "unearned"
    pass_midnight()
    expect leaders(ann) == ["1 edna 0", "1 ann 0"]

    _ = ann.post("/copies/wren/1/paste", "")
    pass_midnight()
    expect leaders(ann) == ["1 ann 100", "2 edna 0"]
  })
}

test "bonuses add up, and equal scores share a rank" {
  with_server(() => {
    (ann, bo, cy) = (sign_up("ann"), sign_up("bo"), sign_up("cy"))
    for (collector, sticker) in [(ann, "owl"), (bo, "wren"), (cy, "rook"), (cy, "tern")] {
      deal(collector, sticker)
      _ = collector.post("/copies/{sticker}/1/paste", "")
      pass_midnight()
    }

    expect leaders(ann) == ["1 cy 200", "2 ann 100", "2 bo 100", "4 edna 0"]
  })
}

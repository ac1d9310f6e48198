// Scenes of extras, which are made in catalog.stet and matter to albums and bonuses.
import tasks
import server/scenarios { anonymous, kill, move_clock, Reply, start, stored_rows, TestClient, wait }
import ./exact_copies { holding, with_birds, with_set }
import ./scenes {
  editor, leaderboard, offer, pass_midnight, publish, refusal, set_json, sign_up, spares,
}

with scenarios

fn four_birds() -> Text {
  set_json("birds", ["owl", "wren", "nightjar:rare", "kakapo:legendary"])
}

fn make_extra(sticker: Str) -> Reply { editor().put("/sets/birds/extras/{sticker}", "") }

test "extras are shown in the set's order, and stay for good" {
  with_set(set_json("fish", ["cod"]), () => {
    (edna, extras) = (editor(), `["nightjar","kakapo"]`)
    expect edna.post("/sets", four_birds()).json_at("extras") == "[]"
    expect make_extra("kakapo").status() == 200
    set = make_extra("nightjar")
    expect set.status() == 200 and set.json_at("extras") == extras
    expect set.int_at("stickers.size") == 4
    expect edna.get("/sets").json_at("items.0") == set.body
    expect edna.get("/sets/birds").body == set.body
    again = make_extra("kakapo")
    expect again.status() == 200 and again.body == set.body

    retired = edna.patch("/sets/birds", `{"in_print":false}`)
    expect retired.json_at("extras") == extras and make_extra("kakapo").body == retired.body
    kill()
    start([])
    expect edna.get("/sets/birds").body == retired.body
    expect make_extra("owl").json_at("extras") == `["owl","nightjar","kakapo"]`
    expect edna.get("/sets/fish").json_at("extras") == "[]"
  })
}

test "only an editor makes an extra, and only of a sticker in that set" {
  with_set(four_birds(), () => {
    (edna, ann, long) = (editor(), sign_up("ann"), "x".repeat(4_000))
    _ = publish("moth", 2)
    expect anonymous().put("/sets/birds/extras/kakapo", "").status() == 401
    expect ann.put("/sets/birds/extras/kakapo", "").status() == 403
    for set in ["fish", long] {
      expect edna.put("/sets/{set}/extras/kakapo", "").status() == 404
    }

    for sticker in ["dodo", "moth-0", "Kakapo", long] { expect make_extra(sticker).status() == 404 }
    for set in ["birds", "moth"] { expect ann.get("/sets/{set}").json_at("extras") == "[]" }
  })
}

test "a page's last needed sticker can't be made an extra" {
  with_set(four_birds(), () => {
    for sticker in ["wren", "nightjar", "kakapo"] { expect make_extra(sticker).status() == 200 }
    expect refusal(make_extra("owl")) == "409 last_needed"
    again = make_extra("wren")
    expect again.status() == 200 and again.json_at("extras") == `["wren","nightjar","kakapo"]`

    _ = publish("moth", 1)
    expect refusal(editor().put("/sets/moth/extras/moth-0", "")) == "409 last_needed"
  })
}

test "when every sticker is made an extra at once, one is refused" {
  with_set(four_birds(), () => {
    (edna, stickers) = (editor(), ["owl", "wren", "nightjar", "kakapo"])
    statuses = simulate(
      only: [],
      () => tasks.map_index(4, i => edna.put("/sets/birds/extras/{stickers[i]}", "").status()),
    )
    expect statuses.sorted() == [200, 200, 200, 409]
    expect edna.get("/sets/birds").int_at("extras.size") == 3
  })
}

fn paste(collector: TestClient, spare: Str) -> Reply { collector.post("/copies/{spare}/paste", "") }

// As in "2 unearned", for a page with two stickers missing.
fn progress(page: Reply) -> Text { "{page.int_at("missing")} {page.text_at("bonus_status")}" }

// Lists those who have points, as in "ann 100, bob 100".
fn scores() -> Text {
  leaderboard(editor())
    .filter(it => it.points > 0)
    .map(it => "{it.name} {it.points}")
    .sorted()
    .join(", ")
}

test "a page is finished without its extra, which keeps its slot and earns nothing more" {
  with_set(four_birds(), () => {
    ann = holding("ann", "owl/1/pasted wren/1 nightjar/1 kakapo/1")
    expect ann.get("/album/birds").int_at("missing") == 3
    expect ann.get("/album/birds").json_at("extras") == "[]"
    _ = make_extra("kakapo")
    page = ann.get("/album/birds")
    expect progress(page) == "2 unearned" and page.json_at("extras") == `["kakapo"]`
    expect page.int_at("slots.size") == 4 and ann.get("/album").json_at("items.0") == page.body

    expect progress(paste(ann, "wren/1")) == "1 unearned"
    finished = paste(ann, "nightjar/1")
    expect progress(finished) == "0 due" and finished.json_at("extras") == `["kakapo"]`
    expect finished.json_at("slots.3")
      == `{"sticker":"kakapo","name":"A kakapo","rarity":"legendary","serial":null}`
    pass_midnight()
    expect scores() == "ann 100"

    expect ann.get("/spares").json_at("items.0.fills_a_gap") == "true"
    full = paste(ann, "kakapo/1")
    expect progress(full) == "0 paid" and full.int_at("slots.3.serial") == 1
    pass_midnight()
    expect scores() == "ann 100"
  })
}

test "a pasted extra doesn't stand in for a sticker that's needed" {
  with_set(four_birds(), () => {
    _ = make_extra("kakapo")
    ann = holding("ann", "owl/1 wren/1 kakapo/1")
    for spare in ["owl/1", "wren/1", "kakapo/1"] { expect paste(ann, spare).status() == 200 }
    expect progress(ann.get("/album/birds")) == "1 unearned"
    pass_midnight()
    expect scores() == ""
  })
}

test "a list still wants a set's extra, and the exchange finishes the page without it" {
  with_set(four_birds(), () => {
    _ = make_extra("kakapo")
    (ann, bob) = (holding("ann", "owl/1/pasted wren/1/pasted owl/2"), holding("bob", "nightjar/1"))
    list = ann.put("/wants", `{"wishes":["set:birds"],"paste_on_arrival":true}`)
    expect list.json_at("missing") == `["kakapo","nightjar"]`
    expect offer(bob, "nightjar/1", ["owl"]).status() == 200

    pass_midnight()
    morning = ann.get("/morning")
    expect morning.text_at("swaps.0.got.sticker") == "nightjar"
    expect morning.json_at("bonuses") == `[{"set":"birds","points":100}]`
    expect ann.get("/wants").json_at("missing") == `["kakapo"]`
  })
}

test "making an extra finishes the pages that lacked only it, which are paid once, at midnight" {
  with_set(four_birds(), () => {
    ann = holding("ann", "owl/1/pasted wren/1/pasted nightjar/1/pasted")
    bob = holding("bob", "owl/2/pasted wren/2/pasted nightjar/2 kakapo/1/pasted")
    cy = holding("cy", "owl/3/pasted wren/3/pasted nightjar/3/pasted kakapo/2")
    dee = holding("dee", "owl/4/pasted wren/4/pasted nightjar/4/pasted kakapo/3")
    expect progress(paste(dee, "kakapo/3")) == "0 due"
    _ = editor().patch("/sets/birds", `{"in_print":false}`)

    for _ in 0..2 {
      expect make_extra("kakapo").status() == 200
      expect [ann, bob, cy, dee].map(each => progress(each.get("/album/birds"))).join(", ")
        == "0 due, 1 unearned, 0 due, 0 due"
    }

    move_clock(14h + 50m)
    wait(2m)
    expect scores() == ""
    move_clock(10m)
    wait(2m)
    expect scores() == "ann 100, cy 100, dee 100"
    expect ann.get("/morning").json_at("bonuses") == `[{"set":"birds","points":100}]`

    // A second extra finishes Bob's page, and doesn't pay the others again.
    expect make_extra("nightjar").status() == 200
    pass_midnight()
    expect scores() == "ann 100, bob 100, cy 100, dee 100"
  })
}

test "whatever fails, a paste that races with a new extra earns one bonus" {
  with_set(four_birds(), () => {
    ann = holding("ann", "owl/1/pasted wren/1/pasted nightjar/1")
    bob = holding("bob", "owl/2/pasted wren/2/pasted nightjar/2/pasted kakapo/1")
    edna = editor()
    _ = simulate(() => tasks.map_index(3, i => match i {
      0 => edna.put("/sets/birds/extras/kakapo", "")
      1 => paste(ann, "nightjar/1")
      else => paste(bob, "kakapo/1")
    }))

    // Whichever were saved, a page has its bonus just if nothing is missing.
    for collector in [ann, bob] {
      expect progress(collector.get("/album/birds")) is "0 due" | "1 unearned" | "2 unearned"
    }

    expect make_extra("kakapo").status() == 200
    _ = paste(ann, "nightjar/1")
    pass_midnight()
    expect scores() == "ann 100, bob 100"
  })
}

test "making an extra changes no copy, offer or list, and it's traded like any other sticker" {
  with_set(four_birds(), () => {
    (ann, bob) = (holding("ann", "owl/1"), holding("bob", "kakapo/1 kakapo/2 kakapo/3"))
    expect offer(bob, "kakapo/1", ["owl"]).status() == 200
    expect offer(ann, "owl/1", ["kakapo"]).status() == 200
    list = bob.put("/wants", `{"wishes":["set:birds"],"trade_down":true}`)
    expect list.int_at("doubles.size") == 1
    (offers, copies) = (ann.get("/offers"), stored_rows("copies"))

    expect make_extra("kakapo").status() == 200
    expect ann.get("/offers").body == offers.body and bob.get("/wants").body == list.body
    expect stored_rows("copies") == copies

    pass_midnight()
    expect spares(ann) == "kakapo/1" and spares(bob) == "kakapo/2 kakapo/3 owl/1"
    expect ann.get("/spares").json_at("items.0.fills_a_gap") == "true"
  })
}

test "a list can take a set's extra in place of the sticker that its page needs" {
  with_birds(() => {
    expect make_extra("kakapo").status() == 200
    ann = holding("ann", "owl/1/pasted wren/1/pasted rook/1/pasted heron/1/pasted owl/2")
    (bob, cy) = (holding("bob", "nightjar/1"), holding("cy", "kakapo/1"))
    _ = ann.put("/wants", `{"wishes":["set:birds"],"paste_on_arrival":true}`)
    expect offer(bob, "nightjar/1", ["owl"]).status() == 200
    expect offer(cy, "kakapo/1", ["owl"]).status() == 200

    pass_midnight()
    expect spares(cy) == "owl/2" and spares(bob) == "nightjar/1"
    page = ann.get("/album/birds")
    expect page.int_at("slots.5.serial") == 1 and progress(page) == "1 unearned"
  })
}

// Tests of the whole server, which find each route by themselves.
import server/access_test { Customer }
import server/request_search
import server/scenarios
import ./scenes { editor, log_in, offer, set_json, sign_up, with_server }

with scenarios

// Every packet has five owls, and nobody has a dodo, a moa or an auk.
fn with_owls(scene: fn()) {
  with_server(() => {
    _ = editor().post("/sets", set_json("birds", ["owl"]))
    _ = editor().post("/sets", set_json("gone", ["dodo", "moa", "auk"]))
    _ = editor().patch("/sets/gone", `{"in_print":false}`)
    scene()
  })
}

// Creates two collectors, and takes one of them through the game.
fn set_up_customer(name: Str) -> Customer {
  (collector, spare, edna) = (sign_up(name), log_in(name), editor())
  first = collector.post("/packet", "").int_at("stickers.0.serial")
  _ = collector.post("/copies/owl/{first}/paste", "")
  _ = offer(collector, "owl/{first + 1}", ["dodo", "moa"])
  _ = collector.put("/wants", `{"wishes":["moa","set:gone"],"keep":["dodo"]}`)
  _ = edna.put("/sets/gone/extras/moa", "")

  // The friend has pasted nothing yet, so the search can.
  friend = sign_up("{name}-friend")
  _ = friend.post("/packet", "")
  Customer {
    people: [collector, friend],
    staff: [edna],
    staff_only: ["POST PUT PATCH /sets/*"],
    leavers: [(spare, spare.new_request("POST", "/logout", ""))],
  }
}

test "each route keeps collectors apart" {
  set_time_limit(5m)

  // Any collector may look at the sets, the offers, the swaps and the points.
  access_test.run(with_owls, set_up_customer, [
    :shared("GET /sets/*"),
    :shared("GET /offers"),
    :shared("GET /leaderboard"),
    :shared("GET /copies/*"),
    :shared("GET /circles/*"),
  ])
}

// This sends thousands of generated requests, and fails if one breaks a rule, causes a panic or
// gets a 500.
test "no sequence of requests breaks a rule" (seed: request_search.Seed) {
  request_search.run(with_owls, seed, set_up_customer)
}

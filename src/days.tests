// The machine's clock can be wrong, and later be put right. Dates then go backwards, but whatever
// is shown oldest first has to stay in the order that it really happened.
import server/scenarios { day, kill, move_clock, start, TestClient, wait }
import ./exact_copies { holding, with_birds }
import ./scenes {
  deal, items_of, log_in, offer, pass_midnight, sign_up, spares, three_in_a_circle, with_server,
}

with scenarios

type DaysAhead = Int where -4 <= it <= 4

// How wrong the clock is on one night, and whether the server was down when it was set.
data Night { days_ahead: DaysAhead, restarts: Bool }
type Nights = List<Night> where it.size <= 6

fn sleep_through(night: Night) {
  if night.restarts { kill() }
  move_clock(day * night.days_ahead)
  if night.restarts { start([]) }
  pass_midnight()
  move_clock(-day * night.days_ahead)
  wait(5s)
}

// Reads a list two items at a time, and returns one field of each. `list` is its place in a reply.
fn fields(client: TestClient, path: Str, list: Str, field: Str) -> List<Text> {
  var found = List<Text>(), from = ""
  loop {
    reply = client.get("{path}limit=2&from={from}")
    found.append(items_of(reply, "{list}items").map(item => item.text_at(field)))
    if reply.json_at("{list}next") == "null" { return found }
    from = reply.text_at("{list}next")
  }
}

test "whatever the clock says, travels are in the order that the copy moved" (nights: Nights) {
  with_server(() => {
    _ = three_in_a_circle()
    pass_midnight()

    // Who has held the first copy of each. Its finder keeps the other four, so can't wish for it.
    var hands: Map<Text, List<Text>> =
      Map.of_pairs([("owl", ["ann", "cy"]), ("wren", ["bo", "ann"]), ("rook", ["cy", "bo"])])
    for night in nights {
      for sticker, names in hands {
        holder = names[names.size - 1]
        lacked = hands.filter_map((other, its) => {
          if other == sticker or its[0] == holder { none } else { copy other }
        })

        expect offer(log_in(holder), "{sticker}/1", lacked).status() == 200
      }

      sleep_through(night)
      ann = log_in("ann")
      for sticker, edit names in hands {
        owner = ann.get("/copies/{sticker}/1").text_at("owner")
        if owner != names[names.size - 1] { names.push(owner) }
        expect fields(ann, "/copies/{sticker}/1?", "travels.", "from") == names[..names.size - 1]
        expect fields(ann, "/copies/{sticker}/1?", "travels.", "to") == names[1..]
      }
    }
  })
}

test "whatever the clock says, offers queue in the order that they were made" (nights: Nights) {
  with_server(() => {
    deal(sign_up("ann"), "owl")
    deal(sign_up("bo"), "wren")
    var queue = List<Text>()
    for at, night in nights {
      if night.restarts { start([]) }
      move_clock(day * night.days_ahead)
      (ann, serial) = (log_in("ann"), "{5 - at % 5}")
      expect offer(ann, "owl/{serial}", ["wren"]).status() == 200
      queue.retain(each => each != serial)
      queue.push(serial)
      expect fields(ann, "/offers?sticker=owl&", "", "card.serial") == queue
      move_clock(-day * night.days_ahead)
    }
  })
}

test "a date whose exchange was held early has none at its real midnight" {
  with_birds(() => {
    (ann, bob) = (holding("ann", "owl/1"), holding("bob", "wren/1"))
    pass_midnight()
    move_clock(-day)
    wait(5s)
    _ = (offer(ann, "owl/1", ["wren"]), offer(bob, "wren/1", ["owl"]))

    pass_midnight()
    expect spares(ann) == "owl/1" and spares(bob) == "wren/1"
    pass_midnight()
    expect spares(ann) == "wren/1" and ann.get("/morning").text_at("swaps.0.night") == "2027-03-03"
  })
}

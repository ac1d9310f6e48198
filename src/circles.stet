// Top trading cycles. Every bid points at the oldest bid that offers its best available wish. Bids
// that point at each other in a loop trade and leave, as do those with no wish left, and the rest
// point again.
part circles_facts

// A collector offers one copy of `sticker` for any one of `wishes`, which are best first.
pub data Bid { collector: Text, sticker: Text, wishes: List<Text> }

// Positions in the list of bids. Each bid gets the next one's sticker, and the last gets the
// first's.
pub type Circle = List<Size>

spec fn wants(bids: [Bid], from: Int, to: Int) -> Bool {
  0 <= from < bids.size and 0 <= to < bids.size and bids[from].wishes.has(bids[to].sticker)
}

spec fn is_path(bids: [Bid], path: [Size]) -> Bool {
  every at in 1..path.size { wants(bids, path[at - 1], path[at]) }
}

pub spec fn is_circle(bids: [Bid], circle: [Size]) -> Bool {
  circle.size > 0 and is_path(bids, circle) and wants(bids, circle[circle.size - 1], circle[0])
}

// No bid has two places among the circles.
pub spec fn are_apart(circles: [Circle]) -> Bool {
  every a, one in circles {
    every b, other in circles {
      every i in 0..one.size {
        every j in 0..other.size {
          if one[i] == other[j] { a == b and i == j }
        }
      }
    }
  }
}

// The bid `from` gets the sticker of the bid `to`.
pub spec fn gets(circles: [Circle], from: Int, to: Int) -> Bool {
  any circle in circles { follows(circle, from, to) }
}

spec fn follows(circle: [Size], from: Int, to: Int) -> Bool {
  any at in 0..circle.size {
    circle[at] == from and circle[if at + 1 == circle.size { 0 } else { at + 1 }] == to
  }
}

// One of the collector's bids gets the sticker of the bid `to`.
pub spec fn has_won(bids: [Bid], circles: [Circle], collector: Str, to: Int) -> Bool {
  any from in 0..bids.size {
    bids[from].collector == collector and gets(circles, from, to)
  }
}

pub spec fn gives_no_doubles(bids: [Bid], circles: [Circle]) -> Bool {
  every collector: Text {
    every one in 0..bids.size {
      every other in 0..bids.size {
        if has_won(bids, circles, collector, one) and has_won(bids, circles, collector, other) {
          one == other or bids[one].sticker != bids[other].sticker
        }
      }
    }
  }
}

// Lower is better, and anything that isn't wished for comes last.
spec fn Bid.rank(self, sticker: Str) -> Int {
  @wishes.find_where(wish => wish == sticker) else @wishes.size
}

// The bid `from` would rather have the sticker of `to` than what it got, and its collector didn't
// win that sticker with another bid.
spec fn envies(bids: [Bid], circles: [Circle], from: Int, to: Int) -> Bool {
  wants(bids, from, to) and every got in 0..bids.size {
    (if gets(circles, from, got) {
      bids[from].rank(bids[to].sticker) < bids[from].rank(bids[got].sticker)
    })
      and (if has_won(bids, circles, bids[from].collector, got) {
        bids[got].sticker != bids[to].sticker
      })
  }
}

// Each of these bids envies another of them, so some would all do better by trading in a loop.
spec fn could_do_better(bids: [Bid], circles: [Circle], group: [Size]) -> Bool {
  every from in group {
    any to in group { envies(bids, circles, from, to) }
  }
}

type Status = waiting | on_path | gone

type Search {
  status: List<Status>,
  queues: Map<Text, List<Size>>,        // each sticker's bids, with the oldest last
  received: Set<(Text, Text)> = Set(),  // by collector and sticker
}

// Returns the night's circles. Of the bids for one sticker, the older have to come first.
//
// This follows one path of wishes at a time, and keeps what's left of it when a loop closes, so the
// time that it takes is in proportion to the number of wishes.
pub fn find(bids: [Bid]) -> List<Circle> {
  // Everyone in a circle gets a sticker that they wished for.
  claim every circle in result { is_circle(bids, circle) }

  // No bid is in two circles, or twice in one, so each copy that's given is received just once.
  claim every bid in 0..bids.size { result.sum(circle => circle.count_of(bid)) <= 1 }
  claim are_apart(result)

  // No collector gets two copies of one sticker.
  claim gives_no_doubles(bids, result)

  // No loop is missed, and no bid settles for less when a better wish would have closed one.
  claim every group: List<Size> { group.is_empty() or not could_do_better(bids, result, group) }

  var search = Search { status: List.filled(bids.size, Status.waiting), queues: queues_of(bids) }
  var circles = List<Circle>()
  for start in 0..bids.size {
    invariant is_tracked(search.status, [], circles) and are_apart(circles)
    invariant every bid in 0..start { search.status[bid] is not :waiting }
    invariant are_in_line(bids, search.status, search.queues)
    invariant is_settled(bids, search.status, search.received, circles)

    if search.status[start] is :gone { continue }
    search.status[start] = :on_path
    var path: List<Size> = [start]
    while path.last() is some(last) {
      invariant every circle in circles { is_circle(bids, circle) }
      invariant is_path(bids, path) and is_tracked(search.status, path, circles)
      invariant are_apart(circles)
      invariant every bid in 0..start + 1 { search.status[bid] is not :waiting }
      invariant are_in_line(bids, search.status, search.queues)
      invariant is_settled(bids, search.status, search.received, circles)
      invariant every at in 1..path.size {
        points_at(bids, search.status, search.received, path[at - 1], path[at])
      }

      invariant every circle in circles {
        every bid in circle { bid < bids.size and search.status[bid] is :gone }
      }

      invariant every bid in path { bid < bids.size and search.status[bid] is :on_path }
      invariant every j in 0..path.size {
        every i in 0..j { path[i] != path[j] }
      }

      spec was = search
      match search.best_available(bids, bids[last]) {
        none => {
          search.status[last] = :gone
          _ = path.pop()
          proof giving_up_settles(bids, was.status, search.status, search.received, circles)
        }
        some(next) if search.status[next] is :waiting => {
          search.status[next] = :on_path
          path.push(next)
          proof giving_up_settles(bids, was.status, search.status, search.received, circles)
        }
        some(next) => {
          circle =
            path.split_off(path.find_last_where(bid => bid == next) else panic("it's on the path"))

          prove every bid in 0..bids.size { circle.has(bid) == (circle.count_of(bid) > 0) }
          prove every from in 0..bids.size {
            every to in 0..bids.size {
              if follows(circle, from, to) {
                points_at(bids, search.status, search.received, from, to)
              }
            }
          }

          // Only a sticker's oldest bid is pointed at, so the circle wins none that the path wants.
          prove every at in 1..path.size {
            every member in 0..circle.size {
              bids[path[at]].sticker != bids[circle[member]].sticker
            }
          } by {
            prove if member > 0 {
              points_at(bids, search.status, search.received, circle[member - 1], circle[member])
            }
          }

          search.trade(bids, circle)
          proof trading_settles(bids, was, search, circles, circle)
          circles.push(circle)
        }
      }
    }
  }

  prove has_no_regrets(bids, search.status, circles)
  prove every bid in 0..bids.size { search.status[bid] is :gone }
  prove every group: List<Size> {
    if not group.is_empty() { not could_do_better(bids, circles, group) }
  } by {
    prove group[0] >= bids.size or search.status[group[0]] is :gone
  }

  circles
}

fn queues_of(bids: [Bid]) -> Map<Text, List<Size>> {
  claim are_queues(bids, result)
  claim every at, bid in bids { result.get(bid.sticker) is some(queue) and queue.has(at) }
  claim every _, queue in result { has_oldest_last(queue) }

  var queues = Map<Text, List<Size>>()
  for at, bid in reverse bids {
    invariant every _, queue in queues {
      has_oldest_last(queue) and every each in queue { at <= each }
    }

    invariant every done in at..bids.size {
      queues.get(bids[done].sticker) is some(queue) and queue.has(done)
    }

    queues.get_or_insert(bid.sticker, []).push(at)
  }

  queues
}

// Returns the bid that this one points at. A wish that another of the collector's bids has already
// won is passed over, so that they don't give two spares for the same sticker.
fn Search.best_available(edit self, bids: [Bid], bid: Bid) -> Size? {
  proved require are_queues(bids, @queues) and are_in_line(bids, @status, @queues)
  claim are_queues(bids, @queues) and are_in_line(bids, @status, @queues)
  claim match result {
    some(next) => is_best_available(bids, @status, @received, bid, next)
    none => every other in 0..bids.size { not is_available(bids, @status, @received, bid, other) }
  }

  for rank, wish in bid.wishes {
    invariant are_queues(bids, @queues) and are_in_line(bids, @status, @queues)
    invariant every other in 0..bids.size {
      if is_available(bids, @status, @received, bid, other) {
        rank <= bid.rank(bids[other].sticker)
      }
    }

    if @received.has((bid.collector, wish)) { continue }
    edit queue = @queues.get(wish) else continue
    while queue.last() is some(oldest) {
      invariant has_oldest_last(queue)
      invariant every other in 0..bids.size {
        if bids[other].sticker == wish and @status[other] is not :gone { queue.has(other) }
      }

      if @status[oldest] is not :gone { return oldest }
      _ = queue.pop()
    }
  }

  none
}

fn Search.trade(edit self, bids: [Bid], circle: [Size]) {
  claim @status.size == (old @status).size
  claim every bid in 0..@status.size {
    @status[bid] == if circle.has(bid) { :gone } else { (old @status)[bid] }
  }

  claim every collector: Text {
    every sticker: Text {
      @received.has((collector, sticker))
        == ((old @received).has((collector, sticker))
          or any at in 0..circle.size { wins_at(bids, circle, at, collector, sticker) })
    }
  }

  for at, bid in circle {
    invariant every collector: Text {
      every sticker: Text {
        @received.has((collector, sticker))
          == ((old @received).has((collector, sticker))
            or any done in 0..at { wins_at(bids, circle, done, collector, sticker) })
      }
    }

    @status[bid] = :gone
    @received.add((bids[bid].collector, bids[circle[(at + 1) % circle.size]].sticker))
  }
}

// Top trading cycles. Every bid points at the oldest bid that offers its best available wish. Bids
// that point at each other in a loop trade and leave, as do those with no wish left, and the rest
// point again.

// A collector offers one copy of `sticker` for any one of `wishes`, which are best first.
pub data Bid { collector: Text, sticker: Text, wishes: List<Text> }

// Positions in the list of bids. Each bid gets the next one's sticker, and the last gets the
// first's.
pub type Circle = List<Size>

spec fn wants(bids: [Bid], from: Int, to: Int) -> Bool {
  0 <= from < bids.size and 0 <= to < bids.size and bids[from].wishes.has(bids[to].sticker)
}

spec fn is_path(bids: [Bid], path: [Size]) -> Bool {
  every at in 1..path.size { wants(bids, path[at - 1], path[at]) }
}

pub spec fn is_circle(bids: [Bid], circle: [Size]) -> Bool {
  circle.size > 0 and is_path(bids, circle) and wants(bids, circle[circle.size - 1], circle[0])
}

pub spec fn are_apart(circles: [Circle]) -> Bool {
  every a, one in circles {
    every b, other in circles {
      every i in 0..one.size {
        every j in 0..other.size {
          if one[i] == other[j] { a == b and i == j }
        }
      }
    }
  }
}

type Status = waiting | on_path | gone

type Search {
  status: List<Status>,
  queues: Map<Text, List<Size>>,        // each sticker's bids, with the oldest last
  received: Set<(Text, Text)> = Set(),  // by collector and sticker
}

// Returns the night's circles. Of the bids for one sticker, the older have to come first.
//
// This follows one path of wishes at a time, and keeps what's left of it when a loop closes, so the
// time that it takes is in proportion to the number of wishes.
pub fn find(bids: [Bid]) -> List<Circle> {
  // Everyone in a circle gets a sticker that they wished for.
  claim every circle in result { is_circle(bids, circle) }

  // No bid is in two circles, or twice in one, so each copy that's given is received just once.
  claim every bid in 0..bids.size { result.sum(circle => circle.count_of(bid)) <= 1 }
  claim are_apart(result)

  var search = Search { status: List.filled(bids.size, Status.waiting), queues: queues_of(bids) }
  var circles = List<Circle>()
  for start in 0..bids.size {
    invariant is_tracked(search.status, [], circles) and are_apart(circles)

    if search.status[start] is :gone { continue }
    search.status[start] = :on_path
    var path: List<Size> = [start]
    while path.last() is some(last) {
      invariant every circle in circles { is_circle(bids, circle) }
      invariant is_path(bids, path) and is_tracked(search.status, path, circles)
      invariant are_apart(circles)
      invariant every circle in circles {
        every bid in circle { bid < bids.size and search.status[bid] is :gone }
      }

      invariant every bid in path { bid < bids.size and search.status[bid] is :on_path }
      invariant every j in 0..path.size {
        every i in 0..j { path[i] != path[j] }
      }

      match search.best_available(bids, bids[last]) {
        none => {
          search.status[last] = :gone
          _ = path.pop()
        }
        some(next) if search.status[next] is :waiting => {
          search.status[next] = :on_path
          path.push(next)
        }
        some(next) => {
          circle =
            path.split_off(path.find_last_where(bid => bid == next) else panic("it's on the path"))

          prove every bid in 0..bids.size { circle.has(bid) == (circle.count_of(bid) > 0) }
          search.trade(bids, circle)
          circles.push(circle)
        }
      }
    }
  }

  circles
}

// Each bid's status says where it is.
spec fn is_tracked(status: [Status], path: [Size], circles: [Circle]) -> Bool {
  every bid in 0..status.size {
    path.count_of(bid) == (if status[bid] is :on_path { 1 } else { 0 })
      and circles.sum(circle => circle.count_of(bid)) <= (if status[bid] is :gone { 1 } else { 0 })
  }
}

spec fn are_queues(bids: [Bid], queues: Map<Text, List<Size>>) -> Bool {
  every sticker, queue in queues {
    every bid in queue { bid < bids.size and bids[bid].sticker == sticker }
  }
}

fn queues_of(bids: [Bid]) -> Map<Text, List<Size>> {
  claim are_queues(bids, result)

  var queues = Map<Text, List<Size>>()
  for at, bid in reverse bids { queues.get_or_insert(bid.sticker, []).push(at) }
  queues
}

// Returns the bid that this one points at. A wish that another of the collector's bids has already
// won is passed over, so that they don't give two spares for the same sticker.
fn Search.best_available(edit self, bids: [Bid], bid: Bid) -> Size? {
  proved require are_queues(bids, @queues)
  claim are_queues(bids, @queues)
  claim if result is some(next) {
    next < bids.size and bid.wishes.has(bids[next].sticker) and @status[next] is not :gone
  }

  for wish in bid.wishes {
    if @received.has((bid.collector, wish)) { continue }
    edit queue = @queues.get(wish) else continue
    while queue.last() is some(oldest) {
      if @status[oldest] is not :gone { return oldest }
      _ = queue.pop()
    }
  }

  none
}

fn Search.trade(edit self, bids: [Bid], circle: [Size]) {
  claim @status.size == (old @status).size
  claim every bid in 0..@status.size {
    @status[bid] == if circle.has(bid) { :gone } else { (old @status)[bid] }
  }

  for at, bid in circle {
    @status[bid] = :gone
    @received.add((bids[bid].collector, bids[circle[(at + 1) % circle.size]].sticker))
  }
}

// Top trading cycles. Every bid points at the oldest bid that offers its best available wish. Bids
// that point at each other in a loop trade and leave, as do those with no wish left, and the rest
// point again.

// A collector offers one copy of `sticker` for any one of `wishes`, which are best first.
pub data Bid { collector: Text, sticker: Text, wishes: List<Text> }

// Positions in the list of bids. Each bid gets the next one's sticker, and the last gets the
// first's.
pub type Circle = List<Size>

type Status = waiting | on_path | gone

type Search {
  status: List<Status>,
  queues: Map<Text, List<Size>>,        // each sticker's bids, with the oldest last
  received: Set<(Text, Text)> = Set(),  // by collector and sticker
}

// Returns the night's circles. Of the bids for one sticker, the older have to come first.
//
// This follows one path of wishes at a time, and keeps what's left of it when a loop closes, so the
// time that it takes is in proportion to the number of wishes.
pub fn find(bids: [Bid]) -> List<Circle> {
  var search = Search { status: List.filled(bids.size, Status.waiting), queues: queues_of(bids) }
  var circles = List<Circle>()
  for start in 0..bids.size {
    if search.status[start] is :gone { continue }
    search.status[start] = :on_path
    var path: List<Size> = [start]
    while path.last() is some(last) {
      match search.best_available(bids[last]) {
        none => {
          search.status[last] = :gone
          _ = path.pop()
        }
        some(next) if search.status[next] is :waiting => {
          search.status[next] = :on_path
          path.push(next)
        }
        some(next) => {
          circle =
            path.split_off(path.find_last_where(bid => bid == next) else panic("it's on the path"))
          search.trade(bids, circle)
          circles.push(circle)
        }
      }
    }
  }

  circles
}

fn queues_of(bids: [Bid]) -> Map<Text, List<Size>> {
  var queues = Map<Text, List<Size>>()
  for at, bid in reverse bids { queues.get_or_insert(bid.sticker, []).push(at) }
  queues
}

// Returns the bid that this one points at. A wish that another of the collector's bids has already
// won is passed over, so that they don't give two spares for the same sticker.
fn Search.best_available(edit self, bid: Bid) -> Size? {
  for wish in bid.wishes {
    if @received.has((bid.collector, wish)) { continue }
    edit queue = @queues.get(wish) else continue
    while queue.last() is some(oldest) {
      if @status[oldest] is not :gone { return oldest }
      _ = queue.pop()
    }
  }

  none
}

fn Search.trade(edit self, bids: [Bid], circle: [Size]) {
  for at, bid in circle {
    @status[bid] = :gone
    @received.add((bids[bid].collector, bids[circle[(at + 1) % circle.size]].sticker))
  }
}

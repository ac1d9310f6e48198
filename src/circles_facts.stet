// What's true of a search as it goes, and why. None of this runs.
part of circles

// Each bid's status says where it is.
spec fn is_tracked(status: [Status], path: [Size], circles: [Circle]) -> Bool {
  every bid in 0..status.size {
    path.count_of(bid) == (if status[bid] is :on_path { 1 } else { 0 })
      and circles.sum(circle => circle.count_of(bid)) <= (if status[bid] is :gone { 1 } else { 0 })
  }
}

spec fn are_queues(bids: [Bid], queues: Map<Text, List<Size>>) -> Bool {
  every sticker, queue in queues {
    every bid in queue { bid < bids.size and bids[bid].sticker == sticker }
  }
}

spec fn has_oldest_last(queue: [Size]) -> Bool {
  every j in 0..queue.size {
    every i in 0..j { queue[i] > queue[j] }
  }
}

// Every bid that hasn't gone is in its sticker's queue, in order.
spec fn are_in_line(bids: [Bid], status: [Status], queues: Map<Text, List<Size>>) -> Bool {
  are_queued = status.size == bids.size and every at, bid in bids {
    status[at] is :gone or (queues.get(bid.sticker) is some(queue) and queue.has(at))
  }

  are_queued and every _, queue in queues { has_oldest_last(queue) }
}

spec fn is_available(
  bids: [Bid],
  status: [Status],
  received: Set<(Text, Text)>,
  bid: Bid,
  to: Int,
) -> Bool {
  0 <= to < bids.size
    and to < status.size
    and status[to] is not :gone
    and bid.wishes.has(bids[to].sticker)
    and not received.has((bid.collector, bids[to].sticker))
}

// `to` is the oldest bid that offers this one's best available wish.
spec fn is_best_available(
  bids: [Bid],
  status: [Status],
  received: Set<(Text, Text)>,
  bid: Bid,
  to: Int,
) -> Bool {
  is_available(bids, status, received, bid, to) and every other in 0..bids.size {
    if is_available(bids, status, received, bid, other) {
      bid.rank(bids[to].sticker) <= bid.rank(bids[other].sticker)
        and (to <= other or bids[other].sticker != bids[to].sticker)
    }
  }
}

spec fn points_at(
  bids: [Bid],
  status: [Status],
  received: Set<(Text, Text)>,
  from: Int,
  to: Int,
) -> Bool {
  0 <= from < bids.size and is_best_available(bids, status, received, bids[from], to)
}

spec fn wins_at(bids: [Bid], circle: [Size], at: Int, collector: Str, sticker: Str) -> Bool {
  from = circle.get(at) else return false
  to = circle[if at + 1 == circle.size { 0 } else { at + 1 }]
  from < bids.size
    and to < bids.size
    and bids[from].collector == collector
    and bids[to].sticker == sticker
}

spec fn lists_wins(bids: [Bid], received: Set<(Text, Text)>, circles: [Circle]) -> Bool {
  every collector: Text {
    every sticker: Text {
      received.has((collector, sticker)) == any to in 0..bids.size {
        bids[to].sticker == sticker and has_won(bids, circles, collector, to)
      }
    }
  }
}

// A group that could do better has none of the bids that have gone.
spec fn has_no_regrets(bids: [Bid], status: [Status], circles: [Circle]) -> Bool {
  every group: List<Size> {
    if could_do_better(bids, circles, group) {
      every bid in group { bid < status.size and status[bid] is not :gone }
    }
  }
}

spec fn is_settled(
  bids: [Bid],
  status: [Status],
  received: Set<(Text, Text)>,
  circles: [Circle],
) -> Bool {
  opaque
  status.size == bids.size
    and lists_wins(bids, received, circles)
    and gives_no_doubles(bids, circles)
    and has_no_regrets(bids, status, circles)
}

// Statuses may change, so long as any bid that goes has no wish left. Such a bid only envies those
// that went before it.
proof fn giving_up_settles(
  bids: [Bid],
  was: [Status],
  now: [Status],
  received: Set<(Text, Text)>,
  circles: [Circle],
) {
  require is_settled(bids, was, received, circles), was.size == bids.size, now.size == bids.size
  require every at, bid in bids {
    if now[at] is :gone and was[at] is not :gone {
      every to in 0..bids.size { not is_available(bids, was, received, bid, to) }
    }
  }

  claim is_settled(bids, now, received, circles)
}

// So does a bid that gets what it points at.
proof fn trading_settles(bids: [Bid], was: Search, now: Search, circles: [Circle], circle: Circle) {
  require is_settled(bids, was.status, was.received, circles),
    was.status.size == bids.size,
    now.status.size == bids.size
  require every bid in circle { bid < bids.size }
  require every from in 0..bids.size {
    every to in 0..bids.size {
      if follows(circle, from, to) { points_at(bids, was.status, was.received, from, to) }
    }
  }

  require every bid in 0..bids.size {
    if now.status[bid] is :gone { circle.has(bid) or was.status[bid] is :gone }
  }

  require every collector: Text {
    every sticker: Text {
      now.received.has((collector, sticker))
        == (was.received.has((collector, sticker))
          or any at in 0..circle.size { wins_at(bids, circle, at, collector, sticker) })
    }
  }

  claim is_settled(bids, now.status, now.received, circles + [circle])

  spec more = circles + [circle]
  prove every from in 0..bids.size {
    every to in 0..bids.size {
      gets(more, from, to) == (gets(circles, from, to) or follows(circle, from, to))
    }
  }

  prove lists_wins(bids, now.received, more)
  prove gives_no_doubles(bids, more)
  prove every from in 0..bids.size {
    every to in 0..bids.size {
      if envies(bids, more, from, to) { envies(bids, circles, from, to) }
    }
  }

  prove every at in 0..circle.size {
    every to in 0..bids.size {
      if envies(bids, more, circle[at], to) { was.status[to] is :gone }
    }
  } by {
    spec got = circle[if at + 1 == circle.size { 0 } else { at + 1 }]
    prove follows(circle, circle[at], got) and gets(more, circle[at], got)
    prove points_at(bids, was.status, was.received, circle[at], got)
  }

  prove has_no_regrets(bids, now.status, more)
}

// A slow, plain version of top trading cycles, for tests to compare with.
import ./circles { Bid }

// Returns, for each bid, the bid whose sticker it gets. In each round everyone points at once, and
// then every loop trades.
pub fn sources_by_rounds(bids: [Bid]) -> List<Int?> {
  everyone = List.filled_by(bids.size, i => i)
  var source: List<Int?> = List.filled(bids.size, none), left = copy everyone
  while not left.is_empty() {
    points = bids.map(each => {
      won = everyone.filter(i => bids[i].collector == each.collector).filter_map(i => source[i])
      open = each.wishes.filter(wish => not won.any(i => bids[i].sticker == wish))
      copy open.filter_map(wish => left.first_where(i => bids[i].sticker == wish)).first()
    })

    for i in left {
      if is_in_loop(points, i) { source[i] = points[i] }
    }

    left.retain(i => source[i] is none and points[i] is not none)
  }

  source
}

fn is_in_loop(points: [Int?], start: Int) -> Bool {
  var at = start
  for _ in points {
    at = points[at] else return false
    if at == start { return true }
  }

  false
}

// Sample data for a full exchange: 50,000 offers of 20 wishes, which can all be filled.
import ./driver { sticker_id, unoffered }
import ./sample { Found, Game }
import ../src/offers { max_offers }
import ../src/state { CopyId }

const collectors = max_offers / 5

// The collectors stand in rings of this size, and each wants what the next one has.
const ring = 4_000

// The exchange gives this copy to collector 0.
pub fn traded_copy() -> CopyId { CopyId { sticker: sticker_id(5), serial: 1 } }

pub fn fill_the_exchange() {
  var game = Game(collectors)
  game.play_a_proved_day(0, (state, tx, turn) => {
    // The last ring is shorter.
    (lap, at) = (turn.number / ring, turn.number % ring)
    next = (at + 1) % min(ring, collectors - lap * ring)

    // A proof can tell from this loop that no copy is pasted, as it couldn't from `List.filled_by`.
    var packet = List<Found>()
    for i in 0..5 {
      id = CopyId { sticker: sticker_id(at * 5 + i), serial: lap + 1 }
      packet.push(Found {
        id,
        place: turn.offer(edit tx, unoffered(19) + [sticker_id(next * 5 + i)]),
      })
    }

    turn.open_packet(edit state, packet)
  })

  game.close()
}

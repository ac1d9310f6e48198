import server/scenarios
import ./scenes { sign_up, with_server }

with scenarios

test "every list takes a limit of 1 to 200" {
  with_server(() => {
    ann = sign_up("ann")
    for list in ["/sets", "/album", "/spares", "/offers", "/leaderboard"] {
      for (limit, status) in [(1, 200), (200, 200), (0, 400), (201, 400)] {
        expect ann.get("{list}?limit={limit}").status() == status
      }
    }
  })
}

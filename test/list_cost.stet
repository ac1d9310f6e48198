// A list offers at most 30 doubles, however long its collector has played. So finding them has to
// take less time than reading their copies, whether those are of a few stickers or of a thousand.
// Comparing the two times makes this hold on any machine.
import io
import settings
import zone { Zone }
import ./sample
import ./year
import ../src/days
import ../src/doubles
import ../src/state { State }

fn time_of(work: fn() -> Int) -> Duration {
  began = Clock.monotonic()
  if work() == 0 { panic("nothing was found") }
  Clock.monotonic() - began
}

// This takes the best of many tries, since the machine may be busy.
fn compare_times(state: State) {
  night = days.date_after(Clock.now(), 1)
  var finding = forever, reading = forever
  for _ in 0..20 {
    finding = min(finding, time_of(() => doubles.for_night(state, night, [], 1).size))
    reading = min(reading, time_of(() => state.copies.all_by(it => it.holder).values().size))
  }

  Console.print("finding the doubles: {finding}, and reading the copies: {reading}")
  if finding > reading {
    panic("finding the doubles took longer than reading every copy")
  }
}

fn main() {
  for in_print in [1, 7, 50] {
    _ = year.play(30, in_print)
    with settings.Given = settings.give(Zone.new_utc()) { compare_times(sample.saved()) }
    io.remove_tree("data")
  }
}

// Dates for tests. A scene begins on 1 March 2027, so the other tests use that month too.
import time { Date }

pub fn march(day: Int) -> Date { Date.of(2027, 3, day) else panic("March has that day") }

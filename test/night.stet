// Takes the built server through a midnight, and times its exchange.
import exec
import json { Json }
import web
import ./driver
import ../src/state { CopyId }

pub data Night { server: exec.Child, midnight: Moment, began: Moment }

// Starts the server just before midnight, and returns once the exchange is under way.
pub fn begin(megabytes: Int? = none) -> Night {
  midnight = Moment.from_seconds(Clock.now().seconds() + 3)  // A zone's offset is in whole seconds.
  server = driver.start(midnight, megabytes)

  // A large store may not be open by midnight, and then the night begins once it is.
  began = max(midnight, Clock.now())
  _ = Timer.sleep(began + 500ms - Clock.now())
  Night { server, midnight, began }
}

// Asks until the exchange is over, and then checks its time.
pub fn Night.await_end<E>(self, limit: Duration, is_over: fn() -> Bool fails E) {
  while not is_over() and Clock.now() <= @began + limit { _ = Timer.sleep(100ms) }
  @check_time(limit)
}

// Call this as soon as the exchange is over. It prints how long that took.
pub fn Night.check_time(self, limit: Duration) {
  took = Clock.now() - @began
  if took > limit { panic("the exchange took over {limit}") }
  Console.print("the exchange was over {took} after it began")
}

// What's there after this was really on the disk.
pub fn Night.kill_server(self) { _ = exec.stop(@server, :kill, 0s) }

data Page is Json { items: List<json.RawJson> }
data CopyView is Json { travels: Page }

// Returns the length of a list's first page.
pub fn count_listed(api: web.Client, path: Url) -> Int { api.get_json<Page>(path).items.size }

pub fn is_every_offer_filled(api: web.Client) -> Bool { count_listed(api, "/offers?limit=1") == 0 }

pub fn has_travelled(api: web.Client, id: CopyId) -> Bool {
  not api.get_json<CopyView>("/copies/{id.sticker}/{id.serial}").travels.items.is_empty()
}

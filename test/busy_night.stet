// Sends the built server every kind of write during a full exchange, and then a crowd of large
// ones. It has 1 GB. The exchange has to be saved on its first try, and each write be made once
// after it.
import exec
import tasks
import web
import ./driver { call, send, set_id, set_json, start, sticker_id, stop, unoffered, wishing_for }
import ./market { fill_the_exchange, traded_copy }
import ./night { count_listed, has_travelled }
import ../src/state { Slug }

data Write { by: read web.Client, method: Text, path: Url, body: Text = "", status: u16 }

// Returns the path of each copy in a new packet.
fn open_packet(collector: web.Client) -> List<Url> {
  packet = call(collector, "POST", "/packet", "", 201)
  var paths = List<Url>()
  for card in packet.at("stickers").items() {
    paths.push("/copies/{card.at("sticker").text()}/{card.at("serial").int()}")
  }

  paths
}

fn every_write(edna: web.Client, zoe: web.Client, yan: web.Client, xia: web.Client) -> List<Write> {
  spares = open_packet(zoe)
  lacked = unoffered(19).filter(wish => not spares.any(path => Str(path).contains(wish)))
  set: Url = "/sets/{set_id(0)}"
  [
    Write { by: xia, method: "POST", path: "/join", body: driver.login_of("will"), status: 201 },
    Write { by: xia, method: "POST", path: "/login", body: driver.login_of("xia"), status: 200 },
    Write { by: yan, method: "POST", path: "/logout", status: 204 },
    Write { by: edna, method: "POST", path: "/sets", body: set_json(0, 1), status: 409 },
    Write { by: edna, method: "PATCH", path: set, body: `{"in_print":false}`, status: 200 },
    Write { by: edna, method: "PUT", path: "{set}/extras/{sticker_id(0)}", status: 200 },
    Write { by: xia, method: "POST", path: "/packet", status: 201 },
    Write { by: zoe, method: "POST", path: "{spares[0]}/paste", status: 200 },
    Write {
      by: zoe,
      method: "PUT",
      path: "{spares[1]}/offer",
      body: wishing_for(lacked),
      status: 200,
    },
    Write { by: zoe, method: "DELETE", path: "{spares[2]}/offer", status: 204 },
    Write { by: zoe, method: "PUT", path: "/wants", body: wishing_for(lacked), status: 200 },
    Write { by: xia, method: "DELETE", path: "/wants", status: 204 },
  ]
}

// No other body takes as much memory once it's parsed.
fn crowd(by: web.Client) -> List<Write> {
  body = wishing_for(List.filled(16_000, Slug("a")))
  List.filled(900, Write { by, method: "PUT", path: "/wants", body, status: 400 })
}

// A write may get a 503 once it has waited five seconds. If that had changed anything, a packet
// wouldn't get its 201 when it's sent again.
fn send_until_taken(write: Write) -> u16 {
  loop {
    sent = Clock.monotonic()
    status = send(write.by, write.method, write.path, write.body).status
    if status != 503 or Clock.monotonic() - sent < 5s { return status }
  }
}

fn send_at_once(writes: [Write], api: web.Client) {
  _ = tasks.map(writes, write => {
    status = send_until_taken(write)
    if status != write.status { panic("{write.method} {Str(write.path)} got {status}") }
    if not has_travelled(api, traded_copy()) {
      panic("a write went ahead of the exchange, which lost that try")
    }
  })
}

// Freezing the server makes it a long night on any machine, and long enough for a 503.
fn read_and_freeze(server: exec.Child, api: web.Client) {
  _ = Timer.sleep(1s)
  if has_travelled(api, traded_copy()) { panic("a read waited for the exchange") }
  _ = Exec.signal(server, :stop, group: false)
  _ = Timer.sleep(31s)
  _ = Exec.signal(server, :cont, group: false)
}

fn main() {
  far_off = Clock.now() + 12h
  var server = start(far_off)
  edna = driver.publish_sets(50)
  stop(server)

  fill_the_exchange()
  server = start(far_off)
  (zoe, yan, xia) = (driver.join("zoe"), driver.join("yan"), driver.join("xia"))
  waves = [
    every_write(edna, zoe, yan, xia),
    crowd(xia),
    [Write { by: edna, method: "POST", path: "/packet", status: 201 }],
  ]

  stop(server)

  tonight = night.begin(megabytes: 1024)
  _ = tasks.all(
    () => read_and_freeze(tonight.server, edna),
    () => tasks.map_index(waves.size, at => {
      _ = Timer.sleep(300ms * at)
      send_at_once(waves[at], edna)
    }),
  )

  // What was accepted is on the disk.
  tonight.kill_server()
  server = start(tonight.midnight)
  _ = call(zoe, "GET", "/wants", "", 200)
  if count_listed(zoe, "/offers") != 1 { panic("only Zoe's offer should be left") }
  if count_listed(zoe, "/spares") != 4 { panic("Zoe's paste was lost") }
  stop(server)
}

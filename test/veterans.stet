// Runs the built server through a night of want lists, whose COLLECTORS have played for a year.
import codec
import sha256
import ./driver { call }
import ./night
import ./sample { collector_number }
import ./year

// Returns how many swaps were saved, and a checksum of who got which copy. A collector is written
// as the older build's sample data had them.
fn digest_of_swaps() -> Text {
  moves = sample.saved().swaps.all().to_list().map((((id, _), swap)) => {
    "{id.sticker}/{id.serial} {collector_number(swap.to).zero_pad(32)}"
  })

  "{moves.size} {codec.hex(sha256.sha256(moves.join(" "))[..8])}"
}

// These came from a build that looked at every copy of every collector.
table known_swaps(collectors: Int) -> Str? {
  200    => "2286 73e39d63b7c43e08"
  12_000 => "29395 d6e369f04ff1c282"
  else   => none
}

fn main() {
  collectors = Env.get("COLLECTORS")?.to_int() else 200
  api = year.play(collectors)

  // A write is only answered once the exchange is over, which has to be within half of its minute.
  tonight = night.begin()
  _ = call(api, "POST", "/packet", "", 201)
  tonight.check_time(30s)
  tonight.kill_server()

  swaps = digest_of_swaps()
  Console.print("swaps: {swaps}")
  if known_swaps(collectors) is some(known) and swaps != known { panic("the swaps are different") }
}

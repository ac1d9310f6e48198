// The Midnight Sticker Swap: collectors open a packet a day, fill their albums, and offer their
// spares to an exchange that runs each midnight.
//
// NOTES.md lists what must never happen. rules.stet checks every change against those rules.

import cores
import settings
import system
import zone
import server/auth
import server/config
import server/http
import server/members
import server/saved_state
import ./accounts
import ./album
import ./bonuses
import ./catalog
import ./exchange
import ./morning
import ./offers
import ./packets
import ./state { database, editor_role }
import ./travels
import ./wants
import ./writes

// No member is ever made an editor, so one who's removed stays removed.
claim before members.set_role(_, _, role, _, _) { role < editor_role }

fn add_routes(edit router: http.Router<Text>) {
  accounts.add_routes(edit router)
  catalog.add_routes(edit router)
  packets.add_routes(edit router)
  album.add_routes(edit router)
  offers.add_routes(edit router)
  wants.add_routes(edit router)
  travels.add_routes(edit router)
  bonuses.add_routes(edit router)
  morning.add_routes(edit router)
  exchange.schedule(edit router)
  router.health("/healthz", () => true)
}

fn sign_in(request: http.SignInRequest) -> auth.SignIn<Text> {
  members.identify_caller(request, database.members())
}

// This ignores the Idempotency-Key header. Each key would keep a reply in memory, which the
// exchange needs, and every write is safe to repeat without one.
const store_options = saved_state.Options { idempotency_key_ttl: 0s }

// HOSTS lists the names that the server answers to, DATA is the folder for its data, and TZ is the
// zone whose midnight ends the day.
fn main() {
  system.private_file_modes()  // so that this machine's other users can't read what it saves
  host = settings.host("HOST") else "127.0.0.1"
  port = settings.port("PORT") else 8080
  http_config = http.Config {
    max_body: 65_536,
    staff_role: editor_role,

    // This limits how long a job may keep its core while callers there wait, and a full exchange
    // takes many seconds. It isn't a deadline for the night: writes.stet says what does stop one.
    max_background_slice: 60s,
    max_long_running: writes.max_at_once,
  }

  // Check the settings first, since opening the data may upgrade it, and that can't be undone.
  http_config.validate(host)
  game_zone = zone.local(system.time_zone())
  with saved_state.Store = database.open(store_options), settings.Given = settings.give(game_zone) {
    accounts.add_editor()
    accounts.remove_editor()  // This comes second, so it wins if both have the same name.
    cores.each(config.core_count(port), _ => {
      http.serve(
        host,
        port,
        http_config,
        sign_in,
        http.coded_errors,
        add_routes,
        store: database.upkeep(),
      )
    })
  }
}

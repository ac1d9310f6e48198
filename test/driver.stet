// What the scripts that run the built server share. Each runs in an empty folder, with the
// program's path in PROGRAM, a free port in PORT, and that port's address in URL.
import exec
import json { Json }
import settings
import time
import web
import ../src/state { Slug, Sticker }

pub const set_count = 500
pub const bonus = 1_000_000

// Ids are as long as they can be. A set's stickers are numbered from 50 times its own number.
pub fn set_id(number: Int) -> Slug { "set-{number.zero_pad(28)}" }
pub fn sticker_id(number: Int) -> Slug { "sticker-{number.zero_pad(24)}" }

// Returns so many stickers from the end of the last sets, which no sample collector offers.
pub fn unoffered(count: Int) -> List<Slug> {
  List.filled_by(count, i => sticker_id(set_count * 50 - 1 - i))
}

// Starts the server in a zone where midnight falls at this moment.
pub fn start(midnight: Moment, megabytes: Int? = none) -> exec.Child {
  at = time.time_of_day(midnight)
  var options = exec.Start {
    output: :pipe,
    error: :inherit,
    overrides: exec.any_environment(),
    settings: [
      exec.any_env("TZ", "GAME{at.hour}:{at.minute.zero_pad(2)}:{at.second.zero_pad(2)}"),
      exec.EnvVar { name: "EDITOR_NAME", value: "edna" },
      exec.EnvVar { name: "EDITOR_PASSWORD", value: "a long password" },
    ],
  }

  if megabytes is some(limit) {
    options.settings.push(exec.any_env("STET_MEMORY", "{limit}M"))
  }

  program = settings.program("PROGRAM") else panic("PROGRAM isn't set")
  :started(server) = exec.start(program, options) else panic("the server didn't start")
  if Exec.stream(server, :output)?.next() is none { panic("the server didn't start") }
  server
}

pub fn stop(server: exec.Child) {
  if exec.stop(server, :term, 60s) is not :exited(0) { panic("the server didn't stop cleanly") }
}

pub fn send(api: web.Client, method: Str, path: Url, body: Str) -> web.Response {
  request = web.Request {
    method,
    body: if body == "" { :empty } else { :bytes("application/json", body) },
  }

  :response(reply) = api.send(path, request) else panic("no reply to {Str(path)}")
  reply
}

// Sends a request, and panics unless it gets this status.
pub fn call(api: web.Client, method: Str, path: Url, body: Str, status: u16) -> json.Doc {
  began = Clock.monotonic()
  reply = send(api, method, path, body)
  if reply.status != status { panic("{Str(path)} got {reply.status} {reply.lossy_text()}") }
  if path != "/sets" and path != "/join" {
    Console.print("{method} {Str(path)}: {Clock.monotonic() - began}")
  }

  if status == 204 { json.parse("null") } else { reply.json() }
}

fn url() -> Url { settings.url("URL") else panic("URL isn't set") }

pub fn login_of(name: Str) -> Text {
  json.object().put("name", name).put("password", "a long password").finish()
}

fn sign_in(path: Url, name: Str, status: u16) -> web.Client {
  var api = web.Client { site: web.site(url()), timeout: 90s }
  token = call(api, "POST", path, login_of(name), status).at("token").text()
  api.auth = web.bearer_from_secret(token, url())
  api
}

pub fn join(name: Str) -> web.Client { sign_in("/join", name, 201) }
pub fn log_in(name: Str) -> web.Client { sign_in("/login", name, 200) }

// The body of an offer or a want list.
pub fn wishing_for(wishes: List<Slug>) -> Text { json.object().put("wishes", wishes).finish() }

pub data NewSet is Json { id: Text, title: Text, bonus: Int, stickers: List<Sticker> }

// Stickers with even numbers are rare, and the others are common.
pub fn set_json(number: Int, size: Int) -> Text {
  name = "n".repeat(120)
  stickers = List.filled_by(size, i => Sticker {
    id: sticker_id(number * 50 + i),
    name,
    rarity: if i % 2 == 0 { :rare } else { :common },
  })

  json.encode(NewSet { id: set_id(number), title: name, bonus, stickers })
}

// Publishes as many sets as there can be, each of this size, and returns the editor's client.
pub fn publish_sets(size: Int) -> web.Client {
  api = log_in("edna")
  for number in 0..set_count { _ = call(api, "POST", "/sets", set_json(number, size), 201) }
  api
}

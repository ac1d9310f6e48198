// How a route that saves something is added, so that it waits for the exchange or a new extra.
//
// The store makes one change at a time. Once a writer that has a time limit has waited 10 seconds,
// it goes first, and the change that it waited for is thrown away. A shorter limit doesn't help,
// since the next writer carries the wait on. Writers that have none give a change two minutes.
//
// Those timings were found by experiment, and the library doesn't promise them.
// test/busy_night.stet holds it to what we rely on, by keeping writes waiting through a night of
// over 30 seconds. No test waits out the two minutes.
import error
import io
import json
import system
import server/http
import server/verbs { Verbs }

// A write that's waiting for the store can hold most of a megabyte, which the exchange may need.
// Any more than this queue with their bodies unparsed, and get a 503 after 30 seconds.
pub const max_at_once = 128

// Setting `time_limit` also gives a route other slots than the reads', so writes that are waiting
// can't keep those out.
pub inline fn add<W: verbs.Caller<Text>, A: record of http.Input, R: http.Reply>(
  edit router: http.Router<Text>,
  route: verbs.Route<http.Writes, Text, W, A, R>,
  handler: concurrent fn(W, ..A) -> R fails error.Error | json.Error | io.Error | system.FsError,
  options: http.Options = http.Options {},
) {
  from handler

  router.with(http.Options { ..options, time_limit: forever }, group => group.write(route, handler))
}

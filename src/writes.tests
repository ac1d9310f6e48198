import server/scenarios { Reply, stored_rows, TestClient }
import ./scenes { deal, editor, set_json, sign_up, with_server }

with scenarios

table Write   | method: Str | path: Str               | body: Str {
  publish     | "POST"      | "/sets"                 | `{"id":"fish","title":"Fish","bonus":1,"stickers":[{"id":"cod","name":"Cod","rarity":"rare"}]}`
  retire      | "PATCH"     | "/sets/gone"            | `{"in_print":false}`
  make_extra  | "PUT"       | "/sets/gone/extras/moa" | ""
  open_packet | "POST"      | "/packet"               | ""
  paste       | "POST"      | "/copies/owl/1/paste"   | ""
  offer       | "PUT"       | "/copies/owl/2/offer"   | `{"wishes":["moa"]}`
  withdraw    | "DELETE"    | "/copies/owl/2/offer"   | ""
  save_list   | "PUT"       | "/wants"                | `{"wishes":["moa"]}`
  remove_list | "DELETE"    | "/wants"                | ""
  join        | "POST"      | "/join"                 | `{"name":"ann","password":"ann password"}`
}

fn Write.send(self, client: TestClient) -> Reply { client.call(@method, @path, @body) }

type Key = Int where 0 <= it < 4
data Repeated { write: Write, keys: [Key; 3] }
type Plays = List<Repeated> where it.size <= 6

test "under any keys, a write stores no more for being repeated" (plays: Plays) {
  with_server(() => {
    edna = editor()
    deal(edna, "owl")
    _ = edna.post("/sets", set_json("gone", ["dodo", "moa"]))
    for play in plays {
      _ = play.write.send(edna)
      rows = stored_rows().size
      usual = play.write.send(edna).status()
      for key in play.keys {
        expect play.write.send(edna.with_header("idempotency-key", "key-{key}")).status() == usual
        expect stored_rows().size == rows
      }
    }
  })
}

test "a key that's used again doesn't stop a write" {
  with_server(() => {
    _ = editor().post("/sets", set_json("gone", ["dodo", "moa"]))
    ann = sign_up("ann").with_header("idempotency-key", "k".repeat(each(1, 5_000)))
    expect ann.post("/packet", "").status() == 201 and ann.post("/packet", "").status() == 200
    expect ann.put("/wants", `{"wishes":["dodo"]}`).status() == 200
    expect ann.put("/wants", `{"wishes":["moa"]}`).status() == 200
    expect ann.get("/wants").json_at("wishes") == `["moa"]`
  })
}

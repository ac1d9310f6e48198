import server/scenarios { checkpoint, program_is_running, start, stored_rows, TestClient }
import ./scenes { editor, log_in, offer, set_json, sign_up, spares, with_server }

with scenarios

// Tries to publish a set with this id, to take the birds out of print and to make the wren an
// extra.
fn tries_editing(client: TestClient, id: Str) -> List<Int> {
  [
    client.post("/sets", set_json(id, [id])).status(),
    client.patch("/sets/birds", `{"in_print":false}`).status(),
    client.put("/sets/birds/extras/wren", "").status(),
  ]
}

const allowed: List<Int> = [201, 200, 200]
const refused: List<Int> = [403, 403, 403]

fn publish_birds() {
  expect editor().post("/sets", set_json("birds", ["owl", "wren", "kakapo"])).status() == 201
}

test "a removed editor is an ordinary collector for good, and keeps what she had" {
  with_server(() => {
    publish_birds()
    edna = editor()
    expect edna.put("/sets/birds/extras/kakapo", "").status() == 200
    first = edna.post("/packet", "").text_at("stickers.0.sticker")
    expect edna.post("/sets", set_json("gone", ["dodo"])).status() == 201
    expect offer(edna, "{first}/1", ["dodo"]).status() == 200
    expect edna.put("/wants", `{"wishes":["dodo"]}`).status() == 200
    paths = ["/spares", "/offers", "/wants", "/sets"]
    had = paths.map(path => edna.get(path).body)

    start(["REMOVE_EDITOR=Edna", "EDITOR_NAME=flo", "EDITOR_PASSWORD=flo password"])
    expect tries_editing(edna, "fish") == refused and tries_editing(editor(), "fish") == refused
    expect paths.map(path => edna.get(path).body) == had
    expect edna.get("/spares").int_at("items.size") == 5
    expect edna.get("/sets/birds").json_at("extras") == `["kakapo"]`
    expect tries_editing(log_in("flo"), "fish") == allowed

    start(["REMOVE_EDITOR=", "EDITOR_NAME=edna", "EDITOR_PASSWORD=edna password"])
    expect tries_editing(edna, "moths") == refused and tries_editing(editor(), "moths") == refused
  })
}

test "removing an unknown name stops the server from starting" {
  with_server(() => {
    since = checkpoint()
    start(["REMOVE_EDITOR=edan"])
    expect not program_is_running() and since.exit_codes().last() == 2
    expect since.was_logged("REMOVE_EDITOR: nobody is called")
  })
}

test "removing an ordinary collector changes nothing" {
  with_server(() => {
    publish_birds()
    name = each("ann", "ann@example.com")
    ann = sign_up(name)
    start([])
    rows = stored_rows()
    start(["REMOVE_EDITOR={name}"])
    expect stored_rows() == rows
    expect ann.post("/packet", "").status() == 201 and tries_editing(editor(), "fish") == allowed
  })
}

test "removal wins over EDITOR_NAME, even for the last editor or a new one" {
  with_server(() => {
    publish_birds()
    name = each("edna", "flo")
    for _ in 0..2 {
      start(["REMOVE_EDITOR={name}", "EDITOR_NAME={name}", "EDITOR_PASSWORD={name} password"])
      expect tries_editing(log_in(name), "fish") == refused
    }
  })
}

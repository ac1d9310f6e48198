import json
import server/scenarios {
  Reply, anonymous, as_user, checkpoint, kill, power_loss, program_is_running, start, stored_rows,
  TestClient,
}
import ./scenes { editor, log_in, offer, set_json, sign_up, spares, with_server }

with scenarios

// Tries to publish a set with this id, to take the birds out of print and to make the wren an
// extra.
fn tries_editing(client: TestClient, id: Str) -> List<Int> {
  [
    client.post("/sets", set_json(id, [id])).status(),
    client.patch("/sets/birds", `{"in_print":false}`).status(),
    client.put("/sets/birds/extras/wren", "").status(),
  ]
}

const allowed: List<Int> = [201, 200, 200]
const refused: List<Int> = [403, 403, 403]

fn publish_birds() {
  expect editor().post("/sets", set_json("birds", ["owl", "wren", "kakapo"])).status() == 201
}

test "a removed editor is an ordinary collector for good, and keeps what she had" {
  with_server(() => {
    publish_birds()
    edna = editor()
    expect edna.put("/sets/birds/extras/kakapo", "").status() == 200
    first = edna.post("/packet", "").text_at("stickers.0.sticker")
    expect edna.post("/sets", set_json("gone", ["dodo"])).status() == 201
    expect offer(edna, "{first}/1", ["dodo"]).status() == 200
    expect edna.put("/wants", `{"wishes":["dodo"]}`).status() == 200
    paths = ["/spares", "/offers", "/wants", "/sets"]
    had = paths.map(path => edna.get(path).body)

    start(["REMOVE_EDITOR=Edna", "EDITOR_NAME=flo", "EDITOR_PASSWORD=flo password"])
    expect tries_editing(edna, "fish") == refused and tries_editing(editor(), "fish") == refused
    expect paths.map(path => edna.get(path).body) == had
    expect edna.get("/spares").int_at("items.size") == 5
    expect edna.get("/sets/birds").json_at("extras") == `["kakapo"]`
    expect tries_editing(log_in("flo"), "fish") == allowed

    start(["REMOVE_EDITOR=", "EDITOR_NAME=edna", "EDITOR_PASSWORD=edna password"])
    expect tries_editing(edna, "moths") == refused and tries_editing(editor(), "moths") == refused
  })
}

test "removing an unknown name stops the server from starting" {
  with_server(() => {
    since = checkpoint()
    start(["REMOVE_EDITOR=edan"])
    expect not program_is_running() and since.exit_codes().last() == 2
    expect since.was_logged("REMOVE_EDITOR: nobody is called")
  })
}

test "a start that an unknown name stops has already added its new editor" {
  with_server(() => {
    since = checkpoint()
    start(["REMOVE_EDITOR=edan", "EDITOR_NAME=flo", "EDITOR_PASSWORD=flo password"])
    expect not program_is_running() and since.exit_codes().last() == 2
    start(["REMOVE_EDITOR=", "EDITOR_NAME=edna", "EDITOR_PASSWORD=edna password"])
    for name in ["flo", "edna"] {
      expect log_in(name).post("/sets", set_json(name, [name])).status() == 201
    }
  })
}

test "removing an ordinary collector changes nothing" {
  with_server(() => {
    publish_birds()
    name = each("ann", "ann@example.com")
    ann = sign_up(name)
    start([])
    rows = stored_rows()
    start(["REMOVE_EDITOR={name}"])
    expect stored_rows() == rows
    expect ann.post("/packet", "").status() == 201 and tries_editing(editor(), "fish") == allowed
  })
}

test "removal wins over EDITOR_NAME, even for the last editor or a new one" {
  with_server(() => {
    publish_birds()
    name = each("edna", "flo")
    for _ in 0..2 {
      start(["REMOVE_EDITOR={name}", "EDITOR_NAME={name}", "EDITOR_PASSWORD={name} password"])
      expect tries_editing(log_in(name), "fish") == refused
    }
  })
}

type Name = edna | flo | ann
data Restart { adds: Name, removes: Name?, loses_power: Bool }
type Restarts = List<Restart> where it.size <= 4

test "after any restarts, only editors who were never removed can change a set" (
  restarts: Restarts,
) {
  with_server(() => {
    publish_birds()
    var first_tokens = Map.of_pairs([(Name.edna, editor()), (Name.ann, sign_up("ann"))])
    var editors = Set.of([Name.edna])
    for at, restart in restarts {
      (adds, removes) = (restart.adds, restart.removes)
      is_new = not first_tokens.has(adds)
      if removes is some(name) and name != adds and not first_tokens.has(name) { continue }

      if restart.loses_power { power_loss() }
      start([
        "EDITOR_NAME={adds}",
        "EDITOR_PASSWORD={adds} password",
        "REMOVE_EDITOR={removes?.name else ""}",
      ])
      if is_new {
        first_tokens[adds] = log_in(adds.name)
        editors.add(adds)
      }

      if removes is some(name) { editors.swap_remove(name) }
      for name, client in first_tokens {
        expected = if editors.has(name) { allowed } else { refused }
        expect tries_editing(client, "old-{name}-{at}") == expected
        expect tries_editing(log_in(name.name), "new-{name}-{at}") == expected
      }
    }
  })
}

test "a spelling removes an editor just if it logs her in" {
  with_server(() => {
    publish_birds()
    start(["EDITOR_NAME=Zoé", "EDITOR_PASSWORD=a long password"])
    zoe = as_user("zoe").with_login(log_in_as("Zoé"))
    spelling = each("zoé", "ZOÉ", " Zoé", "Zoé ", "Zoe\u{301}", "Zoe", "Ｚoé")
    logs_in = log_in_as(spelling).status() == 200
    kill()
    since = checkpoint()
    start(["REMOVE_EDITOR={spelling}"])
    expect if logs_in { program_is_running() } else { since.exit_codes() == [2] }
    start(["REMOVE_EDITOR="])
    expect tries_editing(zoe, "fish") == if logs_in { refused } else { allowed }
  })
}

fn log_in_as(name: Str) -> Reply {
  anonymous()
    .post("/login", json.object().put("name", name).put("password", "a long password").finish())
}

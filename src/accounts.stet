// Signing up, logging in and out, and who's an editor.
import settings
import server/http { Anyone, NoLimit, Request, Response, SignedIn }
import server/members
import server/rules
import ./draw { Seed }
import ./state { Collector, collector_role, database, editor_role, State }
import ./writes

pub fn add_routes(edit router: http.Router<Text>) {
  writes.add(edit router, "POST /logout", log_out)

  // These hash a password.
  writes.add(edit router, "POST /join", join, members.slow)
  writes.add(edit router, "POST /login", log_in, members.slow)
}

// Adds the editor that the settings name, if they're new. An editor may collect too.
pub fn add_editor() {
  members.add_admin_from_env_with(
    "EDITOR_NAME",
    "EDITOR_PASSWORD",
    database,
    editor_role,
    (draft, member) => { add_collector(edit draft.state, member) },
  )
}

// Makes the editor that the settings name an ordinary collector, for their old tokens too. That's
// for good, since `add_editor` only takes a new name.
pub fn remove_editor() {
  name = settings.text("REMOVE_EDITOR") else return

  // Unlike a login, `by_name` would miss a name that looks like an email address.
  member = database.members().any_by_name(name)
    else fail settings.invalid("REMOVE_EDITOR", "nobody is called {name}")
  if member.role < editor_role { return }

  database.change(rules.no_caller(), (_, tx) => {
    tx.allow_when_full()
    members.set_role(edit tx, member.id, collector_role, members.allowed_by_app(), database)
    tx.log_after_commit("{name} is no longer an editor")
  })
}

fn add_collector(edit state: State, member: members.NewMember) {
  seed = Seed(Random.bytes(8).load_le64(0))
  state.collectors.insert(member.id, Collector { name: member.name, seed })
}

// server/members limits the rate of these two itself.
fn join(_: Anyone<NoLimit>, request: Request) -> Response {
  login = members.login_in(request, "name")
  members.sign_up_and_log_in(request, login, database, (draft, member) => {
    add_collector(edit draft.state, member)
    member.to_member().to_response(201)
  })
}

fn log_in(_: Anyone<NoLimit>, request: Request) -> Response {
  members.log_in_by_name(request, database)
}

fn log_out(caller: SignedIn<Text>, request: Request) -> Response {
  members.log_out(request, caller, database)
}

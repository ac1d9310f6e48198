import json
import server/scenarios { anonymous, day, move_clock, Reply }
import ./scenes { sign_up, with_server }

with scenarios

fn send_login(path: Str, name: Str, password: Str) -> Reply {
  anonymous().post(path, json.object().put("name", name).put("password", password).finish())
}

test "a name is taken whatever its case, but one that only looks like it is free" {
  with_server(() => {
    _ = sign_up("ann")
    expect send_login("/join", "Ann", "another password").status() == 409
    expect send_login("/join", "\u{430}nn", "another password").status() == 201
    expect send_login("/login", "ann", "another password").status() == 401
    expect send_login("/login", "ann", "ann password").status() == 200
  })
}

test "a token ends when it logs out, or 30 days after logging in, however often it's used" {
  with_server(() => {
    (first, second) = (sign_up("ann"), scenes.log_in("ann"))
    expect first.post("/logout", "").status() == 204 and first.get("/spares").status() == 401
    for _ in 0..29 {
      expect second.get("/spares").status() == 200
      move_clock(day)
    }

    for (move, status) in [(0h, 200), (23h, 200), (2h, 401)] {
      move_clock(move)
      expect second.get("/spares").status() == status
    }

    expect scenes.log_in("ann").get("/spares").status() == 200
  })
}

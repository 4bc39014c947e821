import json
import server/scenarios { anonymous, as_user, kill, Reply, start, TestClient }
import /src/scenes { new_group, refusal, sign_up, with_server }

with scenarios

fn try_login(name: Str, password: Str) -> Reply {
  anonymous().post("/login", json.object().put("name", name).put("password", password).finish())
}

fn change(client: TestClient, was: Str, now: Str) -> Reply {
  client.post("/password", json.object().put("old_password", was).put("new_password", now).finish())
}

fn restart(name: Str, password: Str, reset: Str = "yes") {
  start(["DIRECTOR_NAME={name}", "DIRECTOR_PASSWORD={password}", "DIRECTOR_RESET={reset}"])
}

fn start_draft(client: TestClient) -> Int {
  client.post("/drafts", `{"id":"css","title":"Layout"}`).status()
}

test "a new password ends the old one, and all of that account's earlier tokens" {
  with_server(() => {
    group = new_group("css")
    _ = (group.map("grid", ["a"]), group.call())
    (earlier, password) = ([group.chair, scenes.log_in("css-chair")], "css-chair password")
    login = try_login("css-chair", password)
    expect change(anonymous(), password, "the second password").status() == 401
    expect change(group.chair, "a wrong password", "the second password").status() == 403
    expect group.chair.post("/password", `{"new_password":"the second password"}`).status() == 400
    expect refusal(change(group.chair, password, "x"))
      == refusal(anonymous().post("/join", `{"name":"kim","password":"x"}`))
    for client in earlier { expect group.object(client).status() == 201 }

    changed = change(group.chair, password, "the second password")
    expect changed.status() == 200
    expect changed.body == login.body.replace(login.text_at("token"), changed.text_at("token"))
    expect as_user("cha").with_login(changed).post("/drafts/css/reopen", "").status() == 200
    for _ in 0..2 {
      for client in earlier { expect group.object(client).status() == 401 }
      expect try_login("css-chair", password).status() == 401
      expect try_login("css-chair", "the second password").status() == 200
      expect group.map("grid", ["a"]).status() == 204
      kill()
      start([])
    }
  })
}

test "a reset at the start replaces a director's password, and nobody else's" {
  with_server(() => {
    _ = sign_up("cha")
    changed = change(scenes.log_in("director"), "director password", "the second password")
    start([])
    expect try_login("director", "director password").status() == 401
    expect try_login("director", "the second password").status() == 200

    restart("director", "the third password")
    login = try_login("director", "the third password")
    expect login.status() == 200 and login.text_at("id") == changed.text_at("id")
    for password in ["director password", "the second password"] {
      expect try_login("director", password).status() == 401
    }

    expect start_draft(as_user("thief").with_login(changed)) == 401
    expect start_draft(as_user("director").with_login(login)) == 201

    restart("cha", "the fourth password")
    expect try_login("cha", "the fourth password").status() == 401
    expect start_draft(scenes.log_in("cha")) == 403
  })
}

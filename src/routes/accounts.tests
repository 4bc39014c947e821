import json
import tasks
import server/scenarios {
  anonymous, as_user, checkpoint, kill, Reply, power_loss, start, TestClient,
}
import /src/main
import /src/scenes { candidate_group, Group, proven_group, refusal, sign_up, with_server }

with scenarios

fn try_login(name: Str, password: Str) -> Reply {
  anonymous().post("/login", json.object().put("name", name).put("password", password).finish())
}

fn change(client: TestClient, was: Str, now: Str) -> Reply {
  client.post("/password", json.object().put("old_password", was).put("new_password", now).finish())
}

fn restart(name: Str, password: Str, reset: Str = "yes") {
  start(["DIRECTOR_NAME={name}", "DIRECTOR_PASSWORD={password}", "DIRECTOR_RESET={reset}"])
}

fn start_draft(client: TestClient) -> Int {
  client.post("/drafts", `{"id":"css","title":"Layout"}`).status()
}

test "logging out ends just that token, for good" {
  with_server(() => {
    group = proven_group()
    second = Group { ..group, chair: scenes.log_in("css-chair") }
    expect second.chair.post("/logout", "").status() == 204
    expect second.reopen().status() == 401
    start([])
    expect second.reopen().status() == 401
    expect group.reopen().status() == 200
  })
}

test "a new password ends the old one, and all of that account's earlier tokens" {
  with_server(() => {
    group = candidate_group()
    (earlier, password) = ([group.chair, scenes.log_in("css-chair")], "css-chair password")
    login = try_login("css-chair", password)
    expect change(anonymous(), password, "the second password").status() == 401
    expect change(group.chair, "a wrong password", "the second password").status() == 403
    expect group.chair.post("/password", `{"new_password":"the second password"}`).status() == 400
    expect refusal(change(group.chair, password, "x"))
      == refusal(anonymous().post("/join", `{"name":"kim","password":"x"}`))
    for client in earlier { expect group.object(client).status() == 201 }

    changed = change(group.chair, password, "the second password")
    expect changed.status() == 200
    expect changed.body == login.body.replace(login.text_at("token"), changed.text_at("token"))
    expect as_user("cha").with_login(changed).post("/drafts/css/reopen", "").status() == 200
    for _ in 0..2 {
      for client in earlier { expect group.object(client).status() == 401 }
      expect try_login("css-chair", password).status() == 401
      expect try_login("css-chair", "the second password").status() == 200
      expect group.map("grid", ["a"]).status() == 204
      kill()
      start([])
    }
  })
}

test "a start with a new name adds a director, who rules on another's draft but stays out of it" {
  with_server(() => {
    group = proven_group()
    report = group.request().text_at("id")
    start(["DIRECTOR_NAME=dirk", "DIRECTOR_PASSWORD=dirk password"])
    dirk = scenes.log_in("dirk")
    expect refusal(group.chair.put("/drafts/css/seats/editor/dirk", "")) == "409 is_director"
    expect group.object(dirk).status() == 403

    approved = Group { ..group, director: dirk }.decide(report, "approved")
    expect approved.status() == 200 and approved.text_at("ruling.reason.author.name") == "dirk"
    expect group.get("").text_at("chartered_by.name") == "director"
  })
}

test "a reset at the start replaces a director's password, and nobody else's" {
  with_server(() => {
    _ = sign_up("cha")
    changed = change(scenes.log_in("director"), "director password", "the second password")
    start([])
    expect try_login("director", "director password").status() == 401
    expect try_login("director", "the second password").status() == 200

    restart("director", "the third password")
    login = try_login("director", "the third password")
    expect login.status() == 200 and login.text_at("id") == changed.text_at("id")
    for password in ["director password", "the second password"] {
      expect try_login("director", password).status() == 401
    }

    expect start_draft(as_user("thief").with_login(changed)) == 401
    expect start_draft(as_user("director").with_login(login)) == 201

    restart("cha", "the fourth password")
    expect try_login("cha", "the fourth password").status() == 401
    expect start_draft(scenes.log_in("cha")) == 403
  })
}

test "a reset that can't be done changes nothing, and the log says why" {
  (name, password, reason) = each(
    ("cha", "the second password", "the account cha isn't a director's"),
    ("diretcor", "the second password", "no account is named diretcor"),
    ("", "the second password", "DIRECTOR_NAME isn't set"),
    ("director", "zq-7", "DIRECTOR_PASSWORD is unfit"),
    ("director", "", "DIRECTOR_PASSWORD isn't set"),
  )
  with_server(() => {
    (director, cha) = (scenes.log_in("director"), sign_up("cha"))
    since = checkpoint()
    restart(name, password)
    expect since.was_logged("DIRECTOR_RESET changed nothing: {reason}")
    expect password.is_empty() or not since.was_logged(password)
    expect try_login(name, password).status() == if name.is_empty() { 400 } else { 401 }
    expect try_login("director", "director password").status() == 200
    expect (start_draft(cha), start_draft(director)) == (403, 201)
  })
}

test "a new server gets its first director even with a reset, which finds them by their address" {
  settings = [
    "DIRECTOR_NAME=dana@example.com",
    "DIRECTOR_PASSWORD=a long password",
    "DIRECTOR_RESET=yes",
  ]
  scenarios.run(main.main, settings: settings, () => {
    dana = as_user("dana").with_login(try_login("dana@example.com", "a long password"))
    restart("dana@example.com", "the second password", reset: "true")
    expect start_draft(dana) == 201
    restart("Dana@example.com", "the second password")
    expect start_draft(dana) == 401
    expect try_login("dana@example.com", "the second password").status() == 200
  })
}

type Who = director | cha
type Password = first | second | third | unfit

// The first is the one that the account starts with.
fn Password.of(self, who: Who) -> Text {
  match self {
    :first => "{who.name} password"
    :second | :third => "the {@name} password"
    :unfit => "x"
  }
}

type Step = change(Who, knows_old: Bool, new: Password) | restart(Who, Password, is_reset: Bool)

type Steps = List<Step> where it.size <= 6
data Token { who: Who, client: TestClient, is_live: Bool = true }
data Accounts { passwords: [Password; 2] = [:first, :first], tokens: List<Token> = [] }

fn Accounts.replace(edit self, who: Who, password: Password) {
  @passwords[Int(who)] = password
  for edit token in @tokens {
    if token.who == who { token.is_live = false }
  }
}

// A write to a draft that isn't there gets 404 only once its caller is known.
fn write_status(client: TestClient) -> Int { client.post("/drafts/nope/reopen", "").status() }

// Tries every password and token, and keeps the tokens that the logins give.
fn Accounts.expect_same(edit self) {
  for who in Who.all {
    for password in Password.all {
      login = try_login(who.name, password.of(who))
      is_current = password == @passwords[Int(who)]
      expect login.status() == if is_current { 200 } else { 401 }
      if is_current {
        @tokens.push(Token { who, client: as_user(who.name).with_login(login) })
      }
    }
  }

  for token in @tokens {
    expect write_status(token.client) == if token.is_live { 404 } else { 401 }
  }
}

test "just an account's latest password works, and the tokens given since it was set" (
  steps: Steps,
) {
  set_time_limit(120s)
  with_server(() => {
    _ = sign_up("cha")
    var accounts = Accounts {}
    accounts.expect_same()
    for step in steps {
      match step {
        :change(who, knows_old, new) => {
          token = accounts.tokens.last_where(it => it.who == who) else panic("each has logged in")
          was: Text = if knows_old {
            accounts.passwords[Int(who)].of(who)
          } else {
            "a wrong password"
          }

          status = if new is :unfit { 400 } else if not knows_old { 403 } else { 200 }
          expect change(token.client, was, new.of(who)).status() == status
          if status == 200 { accounts.replace(who, new) }
        }
        :restart(who, password, is_reset) => {
          power_loss()
          restart(who.name, password.of(who), if is_reset { "yes" } else { "no" })
          if is_reset and who is :director and password is not :unfit {
            accounts.replace(who, password)
          }
        }
      }

      accounts.expect_same()
    }
  })
}

test "when two changes of password race with a login, just one of their tokens is left" {
  set_time_limit(120s)
  with_server(() => {
    clients = [sign_up("cha"), scenes.log_in("cha")]
    replies = simulate(only: [], () => tasks.map_index(3, at => match at {
      2 => try_login("cha", "cha password")
      else => change(clients[at], "cha password", "new password {at}")
    }))

    expect replies[..2].count(reply => reply.status() == 200) == 1
    for at, reply in replies {
      is_winner = at < 2 and reply.status() == 200
      expect try_login("cha", "new password {at}").status() == if is_winner { 200 } else { 401 }
      if reply.status() == 200 {
        expect write_status(as_user("cha").with_login(reply)) == if is_winner { 404 } else { 401 }
      }
    }
  })
}

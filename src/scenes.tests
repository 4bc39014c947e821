// Steps that the scenario tests share. They run the real server on a simulated network and disk.
import json
import server/scenarios { Reply, TestClient, anonymous, as_user }
import ./main

// The server trusts x-forwarded-for, so that a scene can give its clients different addresses.
pub fn with_server(scene: fn()) {
  settings = [
    "DIRECTOR_NAME=director",
    "DIRECTOR_PASSWORD=director password",
    "STET_BEHIND_PROXY=http",
  ]
  scenarios.run(main.main, settings: settings, scene)
}

fn enter(path: Str, name: Str) -> TestClient {
  as_user(name).with_login(anonymous().post(path, "name={name}&password={name}+password", :form))
}

pub fn sign_up(name: Str) -> TestClient { enter("/join", name) }
pub fn log_in(name: Str) -> TestClient { enter("/login", name) }

// A refusal's status and code, as in "409 taken".
pub fn refusal(reply: Reply) -> Text { "{reply.status()} {reply.text_at("error")}" }

// A draft's path and its people. `maker` and `rival` are both implementers.
pub data Group {
  path: Text,
  director: TestClient,
  chair: TestClient,
  editor: TestClient,
  maker: TestClient,
  rival: TestClient,
}

fn seated(director: TestClient, draft: Str, role: Str, nickname: Str) -> TestClient {
  client = sign_up("{draft}-{nickname}")
  expect director.put("/drafts/{draft}/seats/{role}/{draft}-{nickname}", "").status() == 200
  client
}

pub fn new_group(draft: Str) -> Group {
  director = log_in("director")
  charter = json.object().put("id", draft).put("title", "About {draft}").finish()
  expect director.post("/drafts", charter).status() == 201
  Group {
    path: "/drafts/{draft}",
    director,
    chair: seated(director, draft, "chair", "chair"),
    editor: seated(director, draft, "editor", "editor"),
    maker: seated(director, draft, "implementer", "maker"),
    rival: seated(director, draft, "implementer", "rival"),
  }
}

pub fn Group.get(self, path: Str) -> Reply { anonymous().get("{@path}{path}") }
pub fn Group.stage(self) -> Text { @get("").text_at("stage") }
pub fn Group.call(self) -> Reply { @chair.post("{@path}/call-for-implementations", "") }
pub fn Group.reopen(self) -> Reply { @chair.post("{@path}/reopen", "") }

// The JSON list of the people who have these seats.
pub fn Group.people(self, names: [Text]) -> Text {
  seats = @get("/seats")
  by_name = Map.of_pairs(List.filled_by(seats.int_at("seats.size"), at => {
    (seats.text_at("seats.{at}.person.name"), seats.json_at("seats.{at}.person"))
  }))

  "[{names.map(name => by_name[name]).join(",")}]"
}

pub fn Group.map(
  self,
  id: Str,
  tests: [Text],
  relies_on: [Text] = [],
  at_risk: Bool = false,
) -> Reply {
  body = json.object().put("title", id).put("tests", tests).put("relies_on", relies_on)
  @editor.put("{@path}/features/{id}", body.put("at_risk", at_risk).finish())
}

pub fn Group.drop_feature(self, id: Str) -> Reply { @chair.delete("{@path}/features/{id}") }

// `shared_code` is a JSON list.
pub fn Group.register(self, client: TestClient, id: Str, shared_code: Str = "[]") -> Reply {
  client.post(
    "{@path}/products",
    """
      \{"id":"{id}","title":"{id}","shared_code":{shared_code}}
      """,
  )
}

pub fn Group.remove(self, client: TestClient, id: Str) -> Reply {
  client.delete("{@path}/products/{id}")
}

// With no features, the disclosure is for all of them.
pub fn Group.disclose(
  self,
  client: TestClient,
  id: Str,
  codebase: Str,
  features: [Text] = [],
) -> Reply {
  var body = json.object().put("codebase", codebase)
  if not features.is_empty() { body = body.put("features", features) }
  client.post("{@path}/products/{id}/shared-code", body.finish())
}

pub fn Group.strike(self, id: Str, codebase: Str) -> Reply {
  @director.delete("{@path}/products/{id}/shared-code/{codebase}")
}

pub fn Group.confirm(self, client: TestClient, id: Str, features: [Text]) -> Reply {
  client.post("{@path}/products/{id}/confirm", json.object().put("features", features).finish())
}

pub fn Group.file(
  self,
  client: TestClient,
  id: Str,
  passed: [Text],
  failed: [Text] = [],
  version: Str = "1",
) -> Reply {
  outcomes = Map.of(
    passed + failed,
    name => (name, Text(if passed.has(name) { "passed" } else { "failed" })),
  )
  body = json.object().put("version", version).put("outcomes", outcomes).finish()
  client.put("{@path}/products/{id}/results", body)
}

pub fn Group.withdraw(self, client: TestClient, id: Str) -> Reply {
  client.delete("{@path}/products/{id}/results")
}

pub fn Group.object(self, client: TestClient) -> Reply {
  client.post("{@path}/objections", `{"text":"It's too slow."}`)
}

pub fn Group.answer(self, id: Str) -> Reply {
  @chair.post("{@path}/objections/{id}/answer", `{"text":"We measured it."}`)
}

fn ruling(verdict: Str) -> Text {
  json.object().put("verdict", verdict).put("text", "So ruled.").finish()
}

pub fn Group.rule(self, id: Str, verdict: Str) -> Reply {
  @director.post("{@path}/objections/{id}/ruling", ruling(verdict))
}

pub fn Group.request(self) -> Reply { @chair.post("{@path}/reports", `{"text":"It's ready."}`) }

pub fn Group.decide(self, report: Str, verdict: Str) -> Reply {
  @director.post("{@path}/reports/{report}/ruling", ruling(verdict))
}

pub fn Group.is_sufficient(self) -> Bool { @get("/evidence").json_at("is_sufficient") == "true" }

// The JSON list of the feature's implementations, each of which is a list of products.
pub fn Group.implementations(self, feature: Str) -> Text {
  evidence = @get("/evidence")
  for at in 0..evidence.int_at("features.size") {
    if evidence.text_at("features.{at}.id") == feature {
      return evidence.json_at("features.{at}.implementations")
    }
  }

  panic("the draft lacks {feature}")
}

pub fn Group.shortfalls(self) -> Text { @get("/evidence").json_at("shortfalls") }
pub fn Group.grants(self) -> Text { @get("/evidence").json_at("waivers") }

pub fn Group.ask_waiver(self, feature: Str) -> Reply {
  body = json.object().put("feature", feature).put("text", "We asked too much.")
  @chair.post("{@path}/waivers", body.finish())
}

pub fn Group.rule_on_waiver(self, id: Str, verdict: Str) -> Reply {
  @director.post("{@path}/waivers/{id}/ruling", ruling(verdict))
}

// The chair asks for a waiver, and the director grants it. Returns its id.
pub fn Group.waive(self, feature: Str) -> Text {
  id = @ask_waiver(feature).text_at("id")
  expect @rule_on_waiver(id, "granted").status() == 200
  id
}

// The maker registers "p", and the rival "q".
pub fn Group.register_both(self) {
  expect @register(@maker, "p").status() == 201 and @register(@rival, "q").status() == 201
}

pub fn Group.pass_both(self, tests: [Text]) {
  expect @file(@maker, "p", tests).status() == 200 and @file(@rival, "q", tests).status() == 200
}

// A candidate whose one feature, grid, has these tests.
pub fn candidate_group(tests: [Text] = ["a"], draft: Str = "css") -> Group {
  group = new_group(draft)
  _ = (group.map("grid", tests), group.call())
  group
}

// The same, with the products p and q, which disclose nothing and pass every test.
pub fn proven_group(tests: [Text] = ["a"], draft: Str = "css") -> Group {
  group = candidate_group(tests, draft)
  group.register_both()
  group.pass_both(tests)
  group
}

// A candidate that has cut the tests b and c from grid, since both products pass only a.
pub fn group_with_cut_tests() -> Group {
  group = new_group("css")
  _ = (group.map("grid", ["a", "b", "x"]), group.map("grid", ["a", "b"]))
  _ = (group.call(), group.map("grid", ["a", "b", "c"]))
  expect group.shortfalls() == "[]" and group.grants() == "[]"
  group.register_both()
  group.pass_both(["a"])
  _ = (group.reopen(), group.map("grid", ["a"]), group.call())
  group
}

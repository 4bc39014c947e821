import tasks
import server/scenarios { anonymous, kill, start, TestClient, wait }
import /src/scenes {
  candidate_group, Group, new_group, proven_group, refusal, sign_up, with_server,
}

with scenarios

test "an implementer registers a product, and has to say what code it shares" {
  with_server(() => {
    group = new_group("css")
    expect group.register(group.chair, "lynx").status() == 403
    expect group.maker.post("/drafts/css/products", `{"id":"lynx","title":"L"}`).status() == 400
    expect group.register(group.maker, "lynx", `[{"codebase":"libcss"}]`).status() == 201
    expect refusal(group.register(group.rival, "lynx")) == "409 taken"
    expect group.get("/products").json_at("products.0.shared_code")
      == `{"libcss":{"all_features":true,"features":[],"disclosed_by":`
        + people(group, ["css-maker"])
        + "}}"
  })
}

test "a disclosure only widens, until a director strikes it" {
  with_server(() => {
    group = new_group("css")
    for id in ["grid", "flex"] { _ = group.map(id, ["a"]) }
    _ = group.register(group.maker, "lynx")

    expect group.disclose(group.rival, "lynx", "lib").status() == 403
    for_nothing = `{"codebase":"lib","features":[]}`
    expect group.maker.post("/drafts/css/products/lynx/shared-code", for_nothing).status() == 400
    expect refusal(group.disclose(group.maker, "lynx", "lib", ["gird"])) == "409 unknown_feature"
    _ = group.disclose(group.maker, "lynx", "lib", ["grid"])
    widened = group.disclose(group.chair, "lynx", "lib", ["flex"])
    expect widened.json_at("shared_code.lib")
      == `{"all_features":false,"features":["grid","flex"],"disclosed_by":`
        + people(group, ["css-maker", "css-chair"])
        + "}"

    for member in [group.maker, group.chair] {
      expect Group { ..group, director: member }.strike("lynx", "lib").status() == 403
    }

    expect group.strike("lynx", "lib").status() == 204
    expect group.get("/products").json_at("products.0.shared_code") == `{}`
  })
}

test "products and codebases are limited" {
  with_server(() => {
    group = new_group("css")
    for number in 0..10 {
      expect group.register(group.maker, "p{number}").status() == 201
    }

    expect refusal(group.register(group.maker, "p10")) == "409 too_many_products"
    expect group.register(group.rival, "p10").status() == 201

    for number in 0..=20 {
      reply = group.disclose(group.maker, "p0", "c{number}")
      expect reply.status() == if number < 20 { 200 } else { 409 }
    }
  })
}

test "naming another product takes none of the room for codebases" {
  library_count = each(20, 21)
  with_server(() => {
    group = new_group("css")
    _ = group.register(group.rival, "otter")
    codebases = [Text("otter")] + List.filled_by(library_count, number => Text("c{number}"))
    disclosures = codebases.map(codebase => json.object().put("codebase", codebase).finish())
    expect group.register(group.maker, "lynx", "[{disclosures.join(",")}]").status()
      == if library_count == 20 { 201 } else { 409 }
  })
}

test "a draft has room for thirty products" {
  product = Product { title: "P", implementer: Person { id: "a", name: "a" }, shared_code: Map() }
  check_room(List.filled(29, product), "b")
  expect check_room(List.filled(30, product), "b") fails error.Error { status: 409, .. }
}

test "replacing features doesn't let a product's disclosures outgrow the largest draft" {
  set_time_limit(120s)
  with_server(() => {
    group = new_group("css")
    ids = List.filled_by(500, number => Text("f{number}"))
    for id in ids { _ = group.map(id, []) }
    fullest = List.filled_by(
      20,
      number => json.object().put("codebase", "c{number}").put("features", ids).finish(),
    )
    expect group.register(group.maker, "lynx", "[{fullest.join(",")}]").status() == 201

    _ = group.drop_feature("f0")
    _ = group.map("new", [])
    expect refusal(group.disclose(group.maker, "lynx", "c0", ["new"])) == "409 too_many_listed"
    expect group.disclose(group.maker, "lynx", "c0").status() == 200
  })
}

// The lists of p and q, which have to be the same among the products and in the evidence.
fn lists(group: Group, name: Str) -> List<Text> {
  (listed, evidence) = (group.get("/products"), group.get("/evidence"))
  List.filled_by(2, at => {
    expect listed.json_at("products.{at}.{name}") == evidence.json_at("products.{at}.{name}")
    listed.json_at("products.{at}.{name}")
  })
}

// q shares grid with p. Then grid becomes grid-2, which both pass.
fn group_after_renaming() -> Group {
  group = new_group("css")
  _ = group.map("grid", ["a", "b"])
  group.register_both()
  _ = group.disclose(group.rival, "q", "p", ["grid"])
  _ = group.editor.delete("/drafts/css/features/grid")
  _ = group.map("grid-2", ["a", "b"])
  _ = group.call()
  group.pass_both(["a", "b"])
  group
}

test "a renamed feature doesn't count shared code twice" {
  with_server(() => {
    group = group_after_renaming()
    expect group.implementations("grid-2") == `[["p","q"]]`
    expect lists(group, "unconfirmed") == ["[]", `["grid-2"]`]
    expect refusal(group.request()) == "409 insufficient_evidence"
  })
}

test "a product's own implementer confirms that its disclosures are complete" {
  with_server(() => {
    group = group_after_renaming()
    for other in [group.chair, group.maker, group.director] {
      expect group.confirm(other, "q", ["grid-2"]).status() == 403
    }

    expect group.confirm(group.rival, "q", []).status() == 400
    expect refusal(group.confirm(group.rival, "q", ["grid-2", "nope"])) == "409 unknown_feature"
    expect lists(group, "unconfirmed") == ["[]", `["grid-2"]`]

    confirmed = group.confirm(group.rival, "q", ["grid-2", "grid"])
    expect confirmed.status() == 200 and confirmed.json_at("unconfirmed") == "[]"
    expect confirmed.json_at("shared_code")
      == `{"p":{"all_features":false,"features":["grid"],"disclosed_by":`
        + people(group, ["css-rival"])
        + "}}"
    expect group.implementations("grid-2") == `[["p"],["q"]]`
    expect group.request().status() == 201
  })
}

test "a disclosure doesn't confirm a feature, and confirming doesn't take a disclosure back" {
  with_server(() => {
    group = group_after_renaming()
    expect group.disclose(group.rival, "q", "p", ["grid-2"]).json_at("unconfirmed") == `["grid-2"]`
    expect group.confirm(group.rival, "q", ["grid-2"]).json_at("unconfirmed") == "[]"
    expect group.implementations("grid-2") == `[["p","q"]]`
  })
}

test "unconfirmed features outlast a drop and a strike, and confirming one makes a report stale" {
  with_server(() => {
    group = group_after_renaming()
    _ = (group.reopen(), group.map("flex", ["f"]), group.drop_feature("flex"), group.call())
    _ = group.strike("q", "p")
    report = group.request().text_at("id")
    expect group.confirm(group.rival, "q", ["flex"]).json_at("unconfirmed") == `["grid-2"]`
    expect group.get("/reports/{report}").json_at("evidence.products.1.unconfirmed")
      == `["flex","grid-2"]`
    expect refusal(group.decide(report, "approved")) == "409 stale_report"
  })
}

test "a confirmation that races with an editor takes only its own feature off the list" {
  set_time_limit(120s)
  with_server(() => {
    group = group_after_renaming()
    _ = group.reopen()
    statuses = simulate(only: [], () => tasks.map_index(3, at => match at {
      0 => group.confirm(group.rival, "q", ["grid-2"]).status()
      1 => group.map("flex", ["a"]).status()
      else => group.disclose(group.chair, "q", "lib").status()
    }))

    expect statuses == [200, 204, 200]
    expect lists(group, "unconfirmed") == ["[]", `["flex"]`]
  })
}

test "a feature becomes unconfirmed only if it gains a test in review, and a disclosure omits it" {
  with_server(() => {
    group = new_group("css")
    _ = (group.map("grid", ["a"]), group.map("flex", ["f"]), group.map("gap", ["g"]))
    group.register_both()
    _ = group.disclose(group.maker, "p", "lib")
    _ = group.disclose(group.rival, "q", "lib", ["grid"])
    retitled = `{"title":"Gutters","tests":["g"],"at_risk":true}`
    expect group.editor.put("/drafts/css/features/gap", retitled).status() == 204
    expect group.map("grid", ["a", "b"]).status() == 204
    expect lists(group, "unconfirmed") == ["[]", "[]"]

    _ = group.map("flex", ["f", "a"])
    expect lists(group, "unconfirmed") == ["[]", `["flex"]`]

    _ = group.call()
    extended = `{"title":"Gutters","tests":["g","h"],"at_risk":true}`
    expect group.editor.put("/drafts/css/features/gap", extended).status() == 204
    group.pass_both(["a", "b", "f", "g", "h"])
    for _ in 0..2 {
      expect lists(group, "unconfirmed") == ["[]", `["flex"]`]
      expect group.implementations("grid") == `[["p","q"]]`
      expect group.implementations("flex") == `[["p","q"]]`
      expect group.implementations("gap") == `[["p"],["q"]]`
      kill()
      start([])
    }
  })
}

type Number = Int where 0 <= it < 3
type Edit = write(Number, has_shared_test: Bool) | remove(Number)
type Edits = List<Edit> where it.size <= 6

// Only the test "shared" runs the code that both products use, and at first only f0 has it.
test "wherever a review moves a test of shared code, that code counts once" (edits: Edits) {
  set_time_limit(120s)
  with_server(() => {
    group = new_group("css")
    _ = (group.map("f0", ["shared"]), group.map("f1", ["own"]))
    group.register_both()
    for (client, id) in [(group.maker, "p"), (group.rival, "q")] {
      _ = group.disclose(client, id, "lib", ["f0"])
    }

    var holders = Set.of([0])
    for change in edits {
      match change {
        :write(number, true) => {
          expect group.map("f{number}", ["own", "shared"]).status() == 204
          holders.add(number)
        }
        :write(number, false) => {
          expect group.map("f{number}", ["own"]).status() == 204
          holders.swap_remove(number)
        }
        :remove(number) => {
          _ = group.drop_feature("f{number}")
          holders.swap_remove(number)
        }
      }
    }

    _ = group.call()
    group.pass_both(["own", "shared"])
    for number in holders { expect group.implementations("f{number}") == `[["p","q"]]` }
  })
}

test "each strike stays on record, and links nothing" {
  with_server(() => {
    group = proven_group()
    _ = group.disclose(group.rival, "q", "p")
    expect group.strike("q", "p").status() == 204
    expect lists(group, "shared_code") == [`{}`, `{}`]
    listed = group.get("/products")
    expect listed.json_at("products.0.struck") == "[]"
    expect listed.int_at("products.1.struck.size") == 1
    expect listed.text_at("products.1.struck.0.codebase") == "p"
    expect listed.json_at("products.1.struck.0.struck_by") == group.get("").json_at("chartered_by")
    expect listed.is_time_near("products.1.struck.0.struck_at", 0s)

    requested = group.request()
    expect requested.status() == 201
    report = requested.text_at("id")
    first = listed.json_at("products.1.struck.0")
    expect group.get("/reports/{report}").json_at("evidence.products.1.struck") == "[{first}]"

    wait(1h)
    expect group.disclose(group.rival, "q", "p").json_at("struck") == "[{first}]"
    expect group.strike("q", "p").status() == 204
    kill()
    start([])
    second = group.get("/products").json_at("products.1.struck.1")
    expect first != second and lists(group, "struck") == ["[]", "[{first},{second}]"]
    expect group.get("/reports/{report}").json_at("evidence.products.1.struck") == "[{first}]"
    expect refusal(group.decide(report, "approved")) == "409 stale_report"
  })
}

// The JSON list of the people who have these seats.
fn people(group: Group, names: [Text]) -> Text {
  seats = group.get("/seats")
  by_name = Map.of_pairs(List.filled_by(seats.int_at("seats.size"), at => {
    (seats.text_at("seats.{at}.person.name"), seats.json_at("seats.{at}.person"))
  }))

  "[{names.map(name => by_name[name]).join(",")}]"
}

test "a codebase's entry names those whose disclosures made or changed it" {
  with_server(() => {
    group = candidate_group()
    (jon, cha) = (people(group, ["css-rival"]), people(group, ["css-chair"]))
    both = people(group, ["css-rival", "css-chair"])
    (of_p, of_lib) = ("shared_code.p.disclosed_by", "shared_code.lib.disclosed_by")
    registered = group.register(group.rival, "q", `[{"codebase":"p","features":["grid"]}]`)
    expect registered.json_at(of_p) == jon
    repeated = group.disclose(group.chair, "q", "p", ["grid"])
    expect repeated.status() == 200 and repeated.json_at(of_p) == jon
    expect group.disclose(group.chair, "q", "p").json_at(of_p) == both
    expect group.disclose(group.chair, "q", "lib").json_at(of_lib) == cha
    expect group.strike("q", "lib").status() == 204
    expect group.disclose(group.rival, "q", "lib").json_at(of_lib) == jon
    for _ in 0..2 {
      for shown in [group.get("/products"), group.get("/evidence")] {
        expect shown.json_at("products.0.{of_p}") == both
        expect shown.json_at("products.0.{of_lib}") == jon
      }

      kill()
      start([])
    }
  })
}

test "listing a feature changes an entry that's already for all features" {
  with_server(() => {
    group = proven_group()
    _ = group.disclose(group.rival, "q", "lib")
    expect group.disclose(group.chair, "q", "lib", ["grid"]).json_at("shared_code.lib")
      == `{"all_features":true,"features":["grid"],"disclosed_by":`
        + people(group, ["css-rival", "css-chair"])
        + "}"
  })
}

test "of two people who race to disclose the same thing, one is named" {
  set_time_limit(120s)
  with_server(() => {
    group = candidate_group()
    _ = group.register(group.rival, "q")
    shown = simulate(only: [], () => tasks.map([group.rival, group.chair], client => {
      group.disclose(client, "q", "lib").json_at("shared_code.lib.disclosed_by")
    }))

    expect shown[0] == shown[1]
    expect shown[0] == people(group, ["css-rival"]) or shown[0] == people(group, ["css-chair"])
  })
}

fn ids_at(reply: scenarios.Reply, list: Str) -> List<Text> {
  List.filled_by(reply.int_at("{list}.size"), at => reply.text_at("{list}.{at}.id"))
}

// The products' ids, which have to be the same in their list and in the evidence.
fn product_ids(group: Group) -> List<Text> {
  ids = ids_at(group.get("/products"), "products")
  expect ids == ids_at(group.get("/evidence"), "products")
  ids
}

test "a removed product leaves the list and the evidence, along with its results" {
  with_server(() => {
    group = proven_group()
    expect group.is_sufficient()
    expect group.remove(group.maker, "p").status() == 204
    for _ in 0..2 {
      expect product_ids(group) == ["q"]
      expect group.get("/products/p/results").status() == 404
      expect group.implementations("grid") == `[["q"]]`
      expect not group.is_sufficient()
      expect group.stage() == "candidate"
      kill()
      start([])
    }

    expect group.remove(group.maker, "p").status() == 404
  })
}

test "a product is removed by its implementer, even without a seat, or by a chair" {
  with_server(() => {
    group = candidate_group()
    _ = group.register(group.maker, "p")
    for other in [group.rival, group.editor, group.director] {
      expect group.remove(other, "p").status() == 403
    }

    expect group.remove(anonymous(), "p").status() == 401
    expect group.remove(group.chair, "nope").status() == 404
    expect group.chair.delete("/drafts/css/seats/implementer/css-maker").status() == 204
    expect group.remove(group.maker, "p").status() == 204

    expect group.register(group.rival, "q").status() == 201 and group.reopen().status() == 200
    expect group.remove(group.chair, "q").status() == 204
    expect group.stage() == "review" and product_ids(group).is_empty()
  })
}

test "a removed product's id can be registered again, as a new product" {
  with_server(() => {
    group = candidate_group()
    _ = group.register(group.maker, "p")
    expect group.file(group.maker, "p", ["a"]).status() == 200
    expect group.remove(group.chair, "p").status() == 204
    registered = group.register(group.rival, "p")
    expect registered.status() == 201 and registered.text_at("implementer.name") == "css-rival"
    expect group.get("/products/p/results").status() == 404
    expect group.implementations("grid") == "[]"
    expect group.file(group.maker, "p", ["a"]).status() == 403
    expect group.remove(group.maker, "p").status() == 403
  })
}

fn new_implementer(group: Group, name: Str) -> TestClient {
  client = sign_up(name)
  expect group.chair.put("{group.path}/seats/implementer/{name}", "").status() == 200
  client
}

test "a removal frees a place in the draft, and one of its implementer's" {
  with_server(() => {
    group = candidate_group()
    (kim, lee) = (new_implementer(group, "kim"), new_implementer(group, "lee"))
    for (client, name) in [(group.maker, "imp"), (group.rival, "jon"), (kim, "kim")] {
      for number in 0..10 {
        expect group.register(client, "{name}-{number}").status() == 201
      }
    }

    expect refusal(group.register(lee, "lee-0")) == "409 too_many_products"
    expect group.remove(group.chair, "imp-0").status() == 204
    expect group.register(lee, "lee-0").status() == 201
    expect refusal(group.register(group.maker, "imp-10")) == "409 too_many_products"
    expect group.remove(group.chair, "jon-0").status() == 204
    expect group.register(group.maker, "imp-10").status() == 201
  })
}

fn reported_ids(group: Group, report: Str) -> List<Text> {
  ids_at(group.get("/reports/{report}"), "evidence.products")
}

test "a report keeps a removed product, and is stale" {
  with_server(() => {
    group = proven_group()
    _ = (group.register(group.maker, "r"), group.file(group.maker, "r", ["a"]))
    first = group.request().text_at("id")
    expect group.remove(group.maker, "r").status() == 204
    expect group.stage() == "requested" and reported_ids(group, first) == ["p", "q", "r"]
    expect refusal(group.decide(first, "approved")) == "409 stale_report"

    second = group.request().text_at("id")
    expect reported_ids(group, second) == ["p", "q"]
    expect group.decide(second, "approved").status() == 200
    expect refusal(group.remove(group.chair, "p")) == "409 advanced"
    expect reported_ids(group, first) == ["p", "q", "r"]
  })
}

test "a removed product's report is stale until the same implementer files the same version" {
  with_server(() => {
    group = proven_group()
    report = group.request().text_at("id")
    for (client, version) in [(group.rival, "1"), (group.maker, "2")] {
      expect group.remove(group.chair, "p").status() == 204
      expect group.register(client, "p").status() == 201
      expect group.file(client, "p", ["a"], version: version).status() == 200
      expect refusal(group.decide(report, "approved")) == "409 stale_report"
    }

    _ = group.file(group.maker, "p", ["a"], version: "1")
    expect group.decide(report, "approved").status() == 200
  })
}

test "a removal can't take away a disclosure, or the record of its strike" {
  with_server(() => {
    group = proven_group()
    _ = group.register(group.rival, "r", `[{"codebase":"p"},{"codebase":"q"}]`)
    for codebase in ["p", "q"] {
      for client in [group.rival, group.chair] {
        expect refusal(group.remove(client, "r")) == "409 has_disclosures"
      }

      expect group.implementations("grid")
        == if codebase == "p" { `[["p","q"]]` } else { `[["p"],["q"]]` }
      expect group.strike("r", codebase).status() == 204
    }

    expect refusal(group.remove(group.chair, "r")) == "409 has_disclosures"
    expect group.remove(group.maker, "r").status() == 403
    expect group.get("/evidence").int_at("products.2.struck.size") == 2
    expect group.decide(group.request().text_at("id"), "approved").status() == 200
    expect refusal(group.remove(group.chair, "r")) == "409 advanced"
  })
}

test "correcting a mistyped id doesn't count shared code twice" {
  with_server(() => {
    group = candidate_group()
    _ = group.register(group.maker, "lnyx")
    _ = group.register(group.rival, "otter", `[{"codebase":"lnyx"}]`)
    _ = (group.file(group.maker, "lnyx", ["a"]), group.file(group.rival, "otter", ["a"]))
    evidence = group.get("/evidence").body
    expect group.remove(new_implementer(group, "kim"), "lnyx").status() == 403
    for client in [group.maker, group.chair] {
      refused = group.remove(client, "lnyx")
      expect refused.status() == 409 and refused.text_at("error") == "is_named"
      expect refused.text_at("message").contains("otter")
      expect refused.text_at("message").contains("replacement should disclose it")
    }

    expect group.get("/evidence").body == evidence
    expect group.get("/products/lnyx/results").status() == 200

    expect group.withdraw(group.maker, "lnyx").status() == 204
    _ = group.register(group.maker, "lynx", `[{"codebase":"lnyx"}]`)
    _ = group.file(group.maker, "lynx", ["a"])
    expect group.implementations("grid") == `[["lynx","otter"]]`
    expect refusal(group.request()) == "409 insufficient_evidence"
  })
}

test "products that name an unused id are linked to each other, and to a product that takes it" {
  with_server(() => {
    group = proven_group()
    _ = (group.disclose(group.maker, "p", "r"), group.disclose(group.rival, "q", "r", ["grid"]))
    expect group.implementations("grid") == `[["p","q"]]`

    _ = (group.register(group.maker, "r"), group.file(group.maker, "r", ["a"]))
    expect refusal(group.remove(group.maker, "r")) == "409 is_named"
    expect group.implementations("grid") == `[["p","q","r"]]`
  })
}

fn disclosures_of(codebases: [Text]) -> Text {
  codebases.map(codebase => json.object().put("codebase", codebase).finish()).join(",")
}

test "a product that's named for any feature stays, until a director strikes that" {
  with_server(() => {
    group = candidate_group()
    _ = group.register(group.maker, "p")
    libraries = disclosures_of(List.filled_by(20, number => Text("c{number}")))
    for_grid = `{"codebase":"p","features":["grid"]}`
    expect group.register(group.rival, "otter", "[{libraries},{for_grid}]").status() == 201
    expect refusal(group.remove(group.maker, "p")) == "409 is_named"
    expect group.strike("otter", "p").status() == 204

    other = new_group("cs")
    expect other.register(other.maker, "q", `[{"codebase":"p"}]`).status() == 201
    expect group.remove(group.maker, "p").status() == 204
    expect group.get("/products").text_at("products.0.struck.0.codebase") == "p"

    kim = new_implementer(group, "kim")
    _ = group.register(kim, "r", `[{"codebase":"lib"}]`)
    expect group.disclose(group.rival, "otter", "r").status() == 200
    expect refusal(group.remove(kim, "r")) == "409 has_disclosures"
  })
}

test "a refused removal lists just the products in its way, however many and long their ids are" {
  with_server(() => {
    group = candidate_group()
    clients = [group.maker, group.rival, new_implementer(group, "kim")]
    ids = List.filled_by(30, number => number.zero_pad(64))
    for at, id in ids {
      shared_code = if at < 2 { "[]" } else { "[{disclosures_of(ids[..1])}]" }
      expect group.register(clients[at % 3], id, shared_code).status() == 201
    }

    expect group.remove(group.chair, ids[0])
      .text_at("message")
      .contains("by {ids[2..].join(", ")}, so")
  })
}

test "results that race with a removal never pass to a new product with the id" {
  set_time_limit(120s)
  with_server(() => {
    group = candidate_group()
    _ = group.register(group.maker, "p")
    statuses = simulate(only: [], () => tasks.map_index(3, at => match at {
      0 => group.remove(group.chair, "p").status()
      1 => group.file(group.maker, "p", ["a"]).status()
      else => group.register(group.rival, "p").status()
    }))

    expect statuses is [204, 200 | 404, 201 | 409] | [204, 403, 201]
    expect group.register(group.rival, "p").status() == if statuses[2] == 201 { 409 } else { 201 }
    expect group.get("/products/p/results").status() == 404
    expect group.implementations("grid") == "[]"
  })
}

test "when a removal races with the product's disclosure, one of them is refused" {
  set_time_limit(120s)
  with_server(() => {
    group = candidate_group()
    group.register_both()
    statuses = simulate(only: [], () => tasks.map_index(2, at => match at {
      0 => group.remove(group.maker, "p").status()
      else => group.disclose(group.chair, "p", "q").status()
    }))

    expect statuses == if product_ids(group).has("p") { [409, 200] } else { [204, 404] }
  })
}

test "when a removal races with a disclosure that names the product, a full product doesn't grow" {
  set_time_limit(120s)
  with_server(() => {
    group = candidate_group()
    libraries = disclosures_of(List.filled_by(20, number => Text("c{number}")))
    _ = (group.register(group.maker, "p"), group.register(group.rival, "q", "[{libraries}]"))
    statuses = simulate(only: [], () => tasks.map_index(2, at => match at {
      0 => group.remove(group.maker, "p").status()
      else => group.disclose(group.rival, "q", "p").status()
    }))

    expect statuses == if product_ids(group).has("p") { [409, 200] } else { [204, 409] }
  })
}

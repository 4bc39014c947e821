import tasks
import server/scenarios { kill, start, wait }
import /src/scenes { candidate_group, Group, new_group, proven_group, refusal, with_server }

with scenarios

test "a disclosure only widens, until a director strikes it" {
  with_server(() => {
    group = new_group("css")
    for id in ["grid", "flex"] { _ = group.map(id, ["a"]) }
    _ = group.register(group.maker, "lynx")

    expect group.disclose(group.rival, "lynx", "lib").status() == 403
    for_nothing = `{"codebase":"lib","features":[]}`
    expect group.maker.post("/drafts/css/products/lynx/shared-code", for_nothing).status() == 400
    expect refusal(group.disclose(group.maker, "lynx", "lib", ["gird"])) == "409 unknown_feature"
    _ = group.disclose(group.maker, "lynx", "lib", ["grid"])
    widened = group.disclose(group.chair, "lynx", "lib", ["flex"])
    expect widened.json_at("shared_code.lib")
      == `{"all_features":false,"features":["grid","flex"],"disclosed_by":`
        + group.people(["css-maker", "css-chair"])
        + "}"

    for member in [group.maker, group.chair] {
      expect Group { ..group, director: member }.strike("lynx", "lib").status() == 403
    }

    expect group.strike("lynx", "lib").status() == 204
    expect group.get("/products").json_at("products.0.shared_code") == `{}`
  })
}

test "filling up two products' disclosures doesn't stop anyone from linking them" {
  with_server(() => {
    group = proven_group(["a", "b"])
    for id in ["p", "q"] {
      for number in 0..20 {
        expect group.disclose(group.chair, id, "{id}-{number}").status() == 200
      }
    }

    expect group.disclose(group.rival, "q", "p", ["grid"]).status() == 200
    expect refusal(group.request()) == "409 insufficient_evidence"
  })
}

test "a dropped feature's shared code can be disclosed, since its results come back with it" {
  with_server(() => {
    group = proven_group(["a", "b"])
    _ = group.drop_feature("grid")
    expect group.disclose(group.rival, "q", "p", ["grid"]).status() == 200
    _ = group.map("grid", ["a", "b"])
    expect not group.is_sufficient() and group.implementations("grid") == `[["p","q"]]`
  })
}

// The lists of p and q, which have to be the same among the products and in the evidence.
fn lists(group: Group, name: Str) -> List<Text> {
  (listed, evidence) = (group.get("/products"), group.get("/evidence"))
  List.filled_by(2, at => {
    expect listed.json_at("products.{at}.{name}") == evidence.json_at("products.{at}.{name}")
    listed.json_at("products.{at}.{name}")
  })
}

// q shares grid with p. Then grid becomes grid-2, which both pass.
fn group_after_renaming() -> Group {
  group = new_group("css")
  _ = group.map("grid", ["a", "b"])
  group.register_both()
  _ = group.disclose(group.rival, "q", "p", ["grid"])
  _ = group.editor.delete("/drafts/css/features/grid")
  _ = group.map("grid-2", ["a", "b"])
  _ = group.call()
  group.pass_both(["a", "b"])
  group
}

test "a renamed feature doesn't count shared code twice" {
  with_server(() => {
    group = group_after_renaming()
    expect group.implementations("grid-2") == `[["p","q"]]`
    expect lists(group, "unconfirmed") == ["[]", `["grid-2"]`]
    expect refusal(group.request()) == "409 insufficient_evidence"
  })
}

test "a product's own implementer confirms that its disclosures are complete" {
  with_server(() => {
    group = group_after_renaming()
    for other in [group.chair, group.maker, group.director] {
      expect group.confirm(other, "q", ["grid-2"]).status() == 403
    }

    expect group.confirm(group.rival, "q", []).status() == 400
    expect refusal(group.confirm(group.rival, "q", ["grid-2", "nope"])) == "409 unknown_feature"
    expect lists(group, "unconfirmed") == ["[]", `["grid-2"]`]

    confirmed = group.confirm(group.rival, "q", ["grid-2", "grid"])
    expect confirmed.status() == 200 and confirmed.json_at("unconfirmed") == "[]"
    expect confirmed.json_at("shared_code")
      == `{"p":{"all_features":false,"features":["grid"],"disclosed_by":`
        + group.people(["css-rival"])
        + "}}"
    expect group.implementations("grid-2") == `[["p"],["q"]]`
    expect group.request().status() == 201
  })
}

test "a disclosure doesn't confirm a feature, and confirming doesn't take a disclosure back" {
  with_server(() => {
    group = group_after_renaming()
    expect group.disclose(group.rival, "q", "p", ["grid-2"]).json_at("unconfirmed") == `["grid-2"]`
    expect group.confirm(group.rival, "q", ["grid-2"]).json_at("unconfirmed") == "[]"
    expect group.implementations("grid-2") == `[["p","q"]]`
  })
}

test "unconfirmed features outlast a drop and a strike, and confirming one makes a report stale" {
  with_server(() => {
    group = group_after_renaming()
    _ = (group.reopen(), group.map("flex", ["f"]), group.drop_feature("flex"), group.call())
    _ = group.strike("q", "p")
    report = group.request().text_at("id")
    expect group.confirm(group.rival, "q", ["flex"]).json_at("unconfirmed") == `["grid-2"]`
    expect group.get("/reports/{report}").json_at("evidence.products.1.unconfirmed")
      == `["flex","grid-2"]`
    expect refusal(group.decide(report, "approved")) == "409 stale_report"
  })
}

test "a confirmation that races with an editor takes only its own feature off the list" {
  set_time_limit(120s)
  with_server(() => {
    group = group_after_renaming()
    _ = group.reopen()
    statuses = simulate(only: [], () => tasks.map_index(3, at => match at {
      0 => group.confirm(group.rival, "q", ["grid-2"]).status()
      1 => group.map("flex", ["a"]).status()
      else => group.disclose(group.chair, "q", "lib").status()
    }))

    expect statuses == [200, 204, 200]
    expect lists(group, "unconfirmed") == ["[]", `["flex"]`]
  })
}

test "a feature becomes unconfirmed only if it gains a test in review, and a disclosure omits it" {
  with_server(() => {
    group = new_group("css")
    _ = (group.map("grid", ["a"]), group.map("flex", ["f"]), group.map("gap", ["g"]))
    group.register_both()
    _ = group.disclose(group.maker, "p", "lib")
    _ = group.disclose(group.rival, "q", "lib", ["grid"])
    retitled = `{"title":"Gutters","tests":["g"],"at_risk":true}`
    expect group.editor.put("/drafts/css/features/gap", retitled).status() == 204
    expect group.map("grid", ["a", "b"]).status() == 204
    expect lists(group, "unconfirmed") == ["[]", "[]"]

    _ = group.map("flex", ["f", "a"])
    expect lists(group, "unconfirmed") == ["[]", `["flex"]`]

    _ = group.call()
    extended = `{"title":"Gutters","tests":["g","h"],"at_risk":true}`
    expect group.editor.put("/drafts/css/features/gap", extended).status() == 204
    group.pass_both(["a", "b", "f", "g", "h"])
    for _ in 0..2 {
      expect lists(group, "unconfirmed") == ["[]", `["flex"]`]
      expect group.implementations("grid") == `[["p","q"]]`
      expect group.implementations("flex") == `[["p","q"]]`
      expect group.implementations("gap") == `[["p"],["q"]]`
      kill()
      start([])
    }
  })
}

type Number = Int where 0 <= it < 3
type Edit = write(Number, has_shared_test: Bool) | remove(Number)
type Edits = List<Edit> where it.size <= 6

// Only the test "shared" runs the code that both products use, and at first only f0 has it.
test "wherever a review moves a test of shared code, that code counts once" (edits: Edits) {
  set_time_limit(120s)
  with_server(() => {
    group = new_group("css")
    _ = (group.map("f0", ["shared"]), group.map("f1", ["own"]))
    group.register_both()
    for (client, id) in [(group.maker, "p"), (group.rival, "q")] {
      _ = group.disclose(client, id, "lib", ["f0"])
    }

    var holders = Set.of([0])
    for change in edits {
      match change {
        :write(number, true) => {
          expect group.map("f{number}", ["own", "shared"]).status() == 204
          holders.add(number)
        }
        :write(number, false) => {
          expect group.map("f{number}", ["own"]).status() == 204
          holders.swap_remove(number)
        }
        :remove(number) => {
          _ = group.drop_feature("f{number}")
          holders.swap_remove(number)
        }
      }
    }

    _ = group.call()
    group.pass_both(["own", "shared"])
    for number in holders { expect group.implementations("f{number}") == `[["p","q"]]` }
  })
}

test "each strike stays on record, and links nothing" {
  with_server(() => {
    group = proven_group()
    _ = group.disclose(group.rival, "q", "p")
    expect group.strike("q", "p").status() == 204
    expect lists(group, "shared_code") == [`{}`, `{}`]
    listed = group.get("/products")
    expect listed.json_at("products.0.struck") == "[]"
    expect listed.int_at("products.1.struck.size") == 1
    expect listed.text_at("products.1.struck.0.codebase") == "p"
    expect listed.json_at("products.1.struck.0.struck_by") == group.get("").json_at("chartered_by")
    expect listed.is_time_near("products.1.struck.0.struck_at", 0s)

    requested = group.request()
    expect requested.status() == 201
    report = requested.text_at("id")
    first = listed.json_at("products.1.struck.0")
    expect group.get("/reports/{report}").json_at("evidence.products.1.struck") == "[{first}]"

    wait(1h)
    expect group.disclose(group.rival, "q", "p").json_at("struck") == "[{first}]"
    expect group.strike("q", "p").status() == 204
    kill()
    start([])
    second = group.get("/products").json_at("products.1.struck.1")
    expect first != second and lists(group, "struck") == ["[]", "[{first},{second}]"]
    expect group.get("/reports/{report}").json_at("evidence.products.1.struck") == "[{first}]"
    expect refusal(group.decide(report, "approved")) == "409 stale_report"
  })
}

test "a codebase's entry names those whose disclosures made or changed it" {
  with_server(() => {
    group = candidate_group()
    (jon, cha) = (group.people(["css-rival"]), group.people(["css-chair"]))
    both = group.people(["css-rival", "css-chair"])
    (of_p, of_lib) = ("shared_code.p.disclosed_by", "shared_code.lib.disclosed_by")
    registered = group.register(group.rival, "q", `[{"codebase":"p","features":["grid"]}]`)
    expect registered.json_at(of_p) == jon
    repeated = group.disclose(group.chair, "q", "p", ["grid"])
    expect repeated.status() == 200 and repeated.json_at(of_p) == jon
    expect group.disclose(group.chair, "q", "p").json_at(of_p) == both
    expect group.disclose(group.chair, "q", "lib").json_at(of_lib) == cha
    expect group.strike("q", "lib").status() == 204
    expect group.disclose(group.rival, "q", "lib").json_at(of_lib) == jon
    for _ in 0..2 {
      for shown in [group.get("/products"), group.get("/evidence")] {
        expect shown.json_at("products.0.{of_p}") == both
        expect shown.json_at("products.0.{of_lib}") == jon
      }

      kill()
      start([])
    }
  })
}

test "listing a feature changes an entry that's already for all features" {
  with_server(() => {
    group = proven_group()
    _ = group.disclose(group.rival, "q", "lib")
    expect group.disclose(group.chair, "q", "lib", ["grid"]).json_at("shared_code.lib")
      == `{"all_features":true,"features":["grid"],"disclosed_by":`
        + group.people(["css-rival", "css-chair"])
        + "}"
  })
}

test "of two people who race to disclose the same thing, one is named" {
  set_time_limit(120s)
  with_server(() => {
    group = candidate_group()
    _ = group.register(group.rival, "q")
    shown = simulate(only: [], () => tasks.map([group.rival, group.chair], client => {
      group.disclose(client, "q", "lib").json_at("shared_code.lib.disclosed_by")
    }))

    expect shown[0] == shown[1]
    expect shown[0] == group.people(["css-rival"]) or shown[0] == group.people(["css-chair"])
  })
}

import tasks
import server/scenarios { anonymous, kill, start, TestClient }
import /src/scenes {
  candidate_group, Group, new_group, proven_group, refusal, sign_up, with_server,
}

with scenarios

fn ids_at(reply: scenarios.Reply, list: Str) -> List<Text> {
  List.filled_by(reply.int_at("{list}.size"), at => reply.text_at("{list}.{at}.id"))
}

// The products' ids, which have to be the same in their list and in the evidence.
fn product_ids(group: Group) -> List<Text> {
  ids = ids_at(group.get("/products"), "products")
  expect ids == ids_at(group.get("/evidence"), "products")
  ids
}

test "a removed product leaves the list and the evidence, along with its results" {
  with_server(() => {
    group = proven_group()
    expect group.is_sufficient()
    expect group.remove(group.maker, "p").status() == 204
    for _ in 0..2 {
      expect product_ids(group) == ["q"]
      expect group.get("/products/p/results").status() == 404
      expect group.implementations("grid") == `[["q"]]`
      expect not group.is_sufficient()
      expect group.stage() == "candidate"
      kill()
      start([])
    }

    expect group.remove(group.maker, "p").status() == 404
  })
}

test "a product is removed by its implementer, even without a seat, or by a chair" {
  with_server(() => {
    group = candidate_group()
    _ = group.register(group.maker, "p")
    for other in [group.rival, group.editor, group.director] {
      expect group.remove(other, "p").status() == 403
    }

    expect group.remove(anonymous(), "p").status() == 401
    expect group.remove(group.chair, "nope").status() == 404
    expect group.chair.delete("/drafts/css/seats/implementer/css-maker").status() == 204
    expect group.remove(group.maker, "p").status() == 204

    expect group.register(group.rival, "q").status() == 201 and group.reopen().status() == 200
    expect group.remove(group.chair, "q").status() == 204
    expect group.stage() == "review" and product_ids(group).is_empty()
  })
}

test "a removed product's id can be registered again, as a new product" {
  with_server(() => {
    group = candidate_group()
    _ = group.register(group.maker, "p")
    expect group.file(group.maker, "p", ["a"]).status() == 200
    expect group.remove(group.chair, "p").status() == 204
    registered = group.register(group.rival, "p")
    expect registered.status() == 201 and registered.text_at("implementer.name") == "css-rival"
    expect group.get("/products/p/results").status() == 404
    expect group.implementations("grid") == "[]"
    expect group.file(group.maker, "p", ["a"]).status() == 403
    expect group.remove(group.maker, "p").status() == 403
  })
}

fn new_implementer(group: Group, name: Str) -> TestClient {
  client = sign_up(name)
  expect group.chair.put("{group.path}/seats/implementer/{name}", "").status() == 200
  client
}

test "a removal frees a place in the draft, and one of its implementer's" {
  with_server(() => {
    group = candidate_group()
    (kim, lee) = (new_implementer(group, "kim"), new_implementer(group, "lee"))
    for (client, name) in [(group.maker, "imp"), (group.rival, "jon"), (kim, "kim")] {
      for number in 0..10 {
        expect group.register(client, "{name}-{number}").status() == 201
      }
    }

    expect refusal(group.register(lee, "lee-0")) == "409 too_many_products"
    expect group.remove(group.chair, "imp-0").status() == 204
    expect group.register(lee, "lee-0").status() == 201
    expect refusal(group.register(group.maker, "imp-10")) == "409 too_many_products"
    expect group.remove(group.chair, "jon-0").status() == 204
    expect group.register(group.maker, "imp-10").status() == 201
  })
}

fn reported_ids(group: Group, report: Str) -> List<Text> {
  ids_at(group.get("/reports/{report}"), "evidence.products")
}

test "a report keeps a removed product, and is stale" {
  with_server(() => {
    group = proven_group()
    _ = (group.register(group.maker, "r"), group.file(group.maker, "r", ["a"]))
    first = group.request().text_at("id")
    expect group.remove(group.maker, "r").status() == 204
    expect group.stage() == "requested" and reported_ids(group, first) == ["p", "q", "r"]
    expect refusal(group.decide(first, "approved")) == "409 stale_report"

    second = group.request().text_at("id")
    expect reported_ids(group, second) == ["p", "q"]
    expect group.decide(second, "approved").status() == 200
    expect refusal(group.remove(group.chair, "p")) == "409 advanced"
    expect reported_ids(group, first) == ["p", "q", "r"]
  })
}

test "a removed product's report is stale until the same implementer files the same version" {
  with_server(() => {
    group = proven_group()
    report = group.request().text_at("id")
    for (client, version) in [(group.rival, "1"), (group.maker, "2")] {
      expect group.remove(group.chair, "p").status() == 204
      expect group.register(client, "p").status() == 201
      expect group.file(client, "p", ["a"], version: version).status() == 200
      expect refusal(group.decide(report, "approved")) == "409 stale_report"
    }

    _ = group.file(group.maker, "p", ["a"], version: "1")
    expect group.decide(report, "approved").status() == 200
  })
}

test "a removal can't take away a disclosure, or the record of its strike" {
  with_server(() => {
    group = proven_group()
    _ = group.register(group.rival, "r", `[{"codebase":"p"},{"codebase":"q"}]`)
    for codebase in ["p", "q"] {
      for client in [group.rival, group.chair] {
        expect refusal(group.remove(client, "r")) == "409 has_disclosures"
      }

      expect group.implementations("grid")
        == if codebase == "p" { `[["p","q"]]` } else { `[["p"],["q"]]` }
      expect group.strike("r", codebase).status() == 204
    }

    expect refusal(group.remove(group.chair, "r")) == "409 has_disclosures"
    expect group.remove(group.maker, "r").status() == 403
    expect group.get("/evidence").int_at("products.2.struck.size") == 2
    expect group.decide(group.request().text_at("id"), "approved").status() == 200
    expect refusal(group.remove(group.chair, "r")) == "409 advanced"
  })
}

test "correcting a mistyped id doesn't count shared code twice" {
  with_server(() => {
    group = candidate_group()
    _ = group.register(group.maker, "lnyx")
    _ = group.register(group.rival, "otter", `[{"codebase":"lnyx"}]`)
    _ = (group.file(group.maker, "lnyx", ["a"]), group.file(group.rival, "otter", ["a"]))
    evidence = group.get("/evidence").body
    expect group.remove(new_implementer(group, "kim"), "lnyx").status() == 403
    for client in [group.maker, group.chair] {
      refused = group.remove(client, "lnyx")
      expect refused.status() == 409 and refused.text_at("error") == "is_named"
      expect refused.text_at("message").contains("otter")
      expect refused.text_at("message").contains("replacement should disclose it")
    }

    expect group.get("/evidence").body == evidence
    expect group.get("/products/lnyx/results").status() == 200

    expect group.withdraw(group.maker, "lnyx").status() == 204
    _ = group.register(group.maker, "lynx", `[{"codebase":"lnyx"}]`)
    _ = group.file(group.maker, "lynx", ["a"])
    expect group.implementations("grid") == `[["lynx","otter"]]`
    expect refusal(group.request()) == "409 insufficient_evidence"
  })
}

test "products that name an unused id are linked to each other, and to a product that takes it" {
  with_server(() => {
    group = proven_group()
    _ = (group.disclose(group.maker, "p", "r"), group.disclose(group.rival, "q", "r", ["grid"]))
    expect group.implementations("grid") == `[["p","q"]]`

    _ = (group.register(group.maker, "r"), group.file(group.maker, "r", ["a"]))
    expect refusal(group.remove(group.maker, "r")) == "409 is_named"
    expect group.implementations("grid") == `[["p","q","r"]]`
  })
}

fn disclosures_of(codebases: [Text]) -> Text {
  codebases.map(codebase => json.object().put("codebase", codebase).finish()).join(",")
}

test "a product that's named for any feature stays, until a director strikes that" {
  with_server(() => {
    group = candidate_group()
    _ = group.register(group.maker, "p")
    libraries = disclosures_of(List.filled_by(20, number => Text("c{number}")))
    for_grid = `{"codebase":"p","features":["grid"]}`
    expect group.register(group.rival, "otter", "[{libraries},{for_grid}]").status() == 201
    expect refusal(group.remove(group.maker, "p")) == "409 is_named"
    expect group.strike("otter", "p").status() == 204

    other = new_group("cs")
    expect other.register(other.maker, "q", `[{"codebase":"p"}]`).status() == 201
    expect group.remove(group.maker, "p").status() == 204
    expect group.get("/products").text_at("products.0.struck.0.codebase") == "p"

    kim = new_implementer(group, "kim")
    _ = group.register(kim, "r", `[{"codebase":"lib"}]`)
    expect group.disclose(group.rival, "otter", "r").status() == 200
    expect refusal(group.remove(kim, "r")) == "409 has_disclosures"
  })
}

test "a refused removal lists just the products in its way, however many and long their ids are" {
  with_server(() => {
    group = candidate_group()
    clients = [group.maker, group.rival, new_implementer(group, "kim")]
    ids = List.filled_by(30, number => number.zero_pad(64))
    for at, id in ids {
      shared_code = if at < 2 { "[]" } else { "[{disclosures_of(ids[..1])}]" }
      expect group.register(clients[at % 3], id, shared_code).status() == 201
    }

    expect group.remove(group.chair, ids[0])
      .text_at("message")
      .contains("by {ids[2..].join(", ")}, so")
  })
}

test "results that race with a removal never pass to a new product with the id" {
  set_time_limit(120s)
  with_server(() => {
    group = candidate_group()
    _ = group.register(group.maker, "p")
    statuses = simulate(only: [], () => tasks.map_index(3, at => match at {
      0 => group.remove(group.chair, "p").status()
      1 => group.file(group.maker, "p", ["a"]).status()
      else => group.register(group.rival, "p").status()
    }))

    expect statuses is [204, 200 | 404, 201 | 409] | [204, 403, 201]
    expect group.register(group.rival, "p").status() == if statuses[2] == 201 { 409 } else { 201 }
    expect group.get("/products/p/results").status() == 404
    expect group.implementations("grid") == "[]"
  })
}

test "when a removal races with the product's disclosure, one of them is refused" {
  set_time_limit(120s)
  with_server(() => {
    group = candidate_group()
    group.register_both()
    statuses = simulate(only: [], () => tasks.map_index(2, at => match at {
      0 => group.remove(group.maker, "p").status()
      else => group.disclose(group.chair, "p", "q").status()
    }))

    expect statuses == if product_ids(group).has("p") { [409, 200] } else { [204, 404] }
  })
}

test "when a removal races with a disclosure that names the product, a full product doesn't grow" {
  set_time_limit(120s)
  with_server(() => {
    group = candidate_group()
    libraries = disclosures_of(List.filled_by(20, number => Text("c{number}")))
    _ = (group.register(group.maker, "p"), group.register(group.rival, "q", "[{libraries}]"))
    statuses = simulate(only: [], () => tasks.map_index(2, at => match at {
      0 => group.remove(group.maker, "p").status()
      else => group.disclose(group.rival, "q", "p").status()
    }))

    expect statuses == if product_ids(group).has("p") { [409, 200] } else { [204, 409] }
  })
}

import server/scenarios
import /src/scenes { new_group, refusal, with_server }

with scenarios

test "an implementer registers a product, and has to say what code it shares" {
  with_server(() => {
    group = new_group("css")
    expect group.register(group.chair, "lynx").status() == 403
    expect group.maker.post("/drafts/css/products", `{"id":"lynx","title":"L"}`).status() == 400
    expect group.register(group.maker, "lynx", `[{"codebase":"libcss"}]`).status() == 201
    expect refusal(group.register(group.rival, "lynx")) == "409 taken"
    expect group.get("/products").json_at("products.0.shared_code")
      == `{"libcss":{"all_features":true,"features":[],"disclosed_by":`
        + group.people(["css-maker"])
        + "}}"
  })
}

test "products and codebases are limited" {
  with_server(() => {
    group = new_group("css")
    for number in 0..10 {
      expect group.register(group.maker, "p{number}").status() == 201
    }

    expect refusal(group.register(group.maker, "p10")) == "409 too_many_products"
    expect group.register(group.rival, "p10").status() == 201

    for number in 0..=20 {
      reply = group.disclose(group.maker, "p0", "c{number}")
      expect reply.status() == if number < 20 { 200 } else { 409 }
    }
  })
}

test "naming another product takes none of the room for codebases" {
  library_count = each(20, 21)
  with_server(() => {
    group = new_group("css")
    _ = group.register(group.rival, "otter")
    codebases = [Text("otter")] + List.filled_by(library_count, number => Text("c{number}"))
    disclosures = codebases.map(codebase => json.object().put("codebase", codebase).finish())
    expect group.register(group.maker, "lynx", "[{disclosures.join(",")}]").status()
      == if library_count == 20 { 201 } else { 409 }
  })
}

test "a draft has room for thirty products" {
  product = Product { title: "P", implementer: Person { id: "a", name: "a" }, shared_code: Map() }
  check_room(List.filled(29, product), "b")
  expect check_room(List.filled(30, product), "b") fails error.Error { status: 409, .. }
}

test "replacing features doesn't let a product's disclosures outgrow the largest draft" {
  set_time_limit(120s)
  with_server(() => {
    group = new_group("css")
    ids = List.filled_by(500, number => Text("f{number}"))
    for id in ids { _ = group.map(id, []) }
    fullest = List.filled_by(
      20,
      number => json.object().put("codebase", "c{number}").put("features", ids).finish(),
    )
    expect group.register(group.maker, "lynx", "[{fullest.join(",")}]").status() == 201

    _ = group.drop_feature("f0")
    _ = group.map("new", [])
    expect refusal(group.disclose(group.maker, "lynx", "c0", ["new"])) == "409 too_many_listed"
    expect group.disclose(group.maker, "lynx", "c0").status() == 200
  })
}

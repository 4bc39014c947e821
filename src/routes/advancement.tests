import server/scenarios
import /src/scenes { Group, new_group, with_server }

with scenarios

// Two products pass both of the only feature's tests.
fn proven_group() -> Group {
  group = new_group("css")
  _ = group.map("grid", ["a", "b"])
  _ = group.call()
  for (client, id) in [(group.maker, "lynx"), (group.rival, "otter")] {
    _ = group.register(client, id)
    _ = group.file(client, id, ["a", "b"])
  }

  group
}

fn is_sufficient(group: Group) -> Bool { group.get("/evidence").json_at("is_sufficient") == "true" }

fn implementations(group: Group) -> Text {
  group.get("/evidence").json_at("features.0.implementations")
}

fn admit_sharing(group: Group) -> scenarios.Reply {
  group.rival.post(
    "/drafts/css/products/otter/shared-code",
    `{"codebase":"lynx","features":["grid"]}`,
  )
}

test "products that share a feature's code are one implementation of it" {
  with_server(() => {
    group = proven_group()
    expect is_sufficient(group) and implementations(group) == `[["lynx"],["otter"]]`
    _ = admit_sharing(group)
    expect not is_sufficient(group) and implementations(group) == `[["lynx","otter"]]`
  })
}

test "partial passes don't add up, even within one codebase or across versions" {
  with_server(() => {
    group = proven_group()
    _ = group.register(group.rival, "stoat", each("[]", `[{"codebase":"otter"}]`))
    _ = group.file(group.rival, "otter", ["a"])
    _ = group.file(group.rival, "stoat", ["b"], failed: ["a"])
    expect not is_sufficient(group) and implementations(group) == `[["lynx"]]`
    expect group.get("/evidence").json_at("features.0.partial_passes")
      == `[{"product":"otter","tests_passed":1},{"product":"stoat","tests_passed":1}]`
  })
}

test "a new test has to be passed too" {
  with_server(() => {
    group = proven_group()
    _ = group.map("grid", ["a", "b", "c"])
    expect not is_sufficient(group) and implementations(group) == "[]"
  })
}

test "neither an empty draft, an untested feature nor a renamed one has any evidence" {
  with_server(() => {
    group = proven_group()
    _ = admit_sharing(group)
    _ = group.drop_feature("grid")
    expect not is_sufficient(group)
    _ = group.map("grid-2", [])
    expect not is_sufficient(group) and implementations(group) == "[]"
    _ = group.map("grid-2", ["a", "b"])
    expect not is_sufficient(group) and implementations(group) == "[]"
  })
}

test "a draft gets nothing from another's products" {
  with_server(() => {
    _ = proven_group()
    other = new_group("cs")
    _ = other.map("grid", ["a", "b"])
    _ = other.register(other.maker, "lynx")
    expect implementations(other) == "[]"
  })
}

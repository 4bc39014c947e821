import server/scenarios
import ./scenes { new_group, proven_group, refusal, with_server }

with scenarios

test "products that share a feature's code are one implementation of it" {
  with_server(() => {
    group = proven_group(["a", "b"])
    expect group.is_sufficient() and group.implementations("grid") == `[["p"],["q"]]`
    _ = group.disclose(group.rival, "q", "p", ["grid"])
    expect not group.is_sufficient() and group.implementations("grid") == `[["p","q"]]`
  })
}

test "a product that has no results, or fails, still links two that pass" {
  with_server(() => {
    group = proven_group(["a", "b"])
    _ = group.register(group.rival, "r", `[{"codebase":"p"},{"codebase":"q"}]`)
    expect not group.is_sufficient() and group.implementations("grid") == `[["p","q"]]`
    _ = group.file(group.rival, "r", [], failed: ["a", "b"])
    expect refusal(group.request()) == "409 insufficient_evidence"
  })
}

test "partial passes don't add up, even within one codebase or across versions" {
  with_server(() => {
    group = proven_group(["a", "b"])
    _ = group.register(group.rival, "r", each("[]", `[{"codebase":"q"}]`))
    _ = group.file(group.rival, "q", ["a"])
    _ = group.file(group.rival, "r", ["b"], failed: ["a"])
    expect not group.is_sufficient() and group.implementations("grid") == `[["p"]]`
    expect group.get("/evidence").json_at("features.0.partial_passes")
      == `[{"product":"q","tests_passed":1},{"product":"r","tests_passed":1}]`
  })
}

test "a new test has to be passed too" {
  with_server(() => {
    group = proven_group(["a", "b"])
    _ = group.map("grid", ["a", "b", "c"])
    expect not group.is_sufficient() and group.implementations("grid") == "[]"
  })
}

test "neither an empty draft, an untested feature nor a renamed one has any evidence" {
  with_server(() => {
    group = proven_group(["a", "b"])
    _ = group.disclose(group.rival, "q", "p", ["grid"])
    _ = group.drop_feature("grid")
    expect not group.is_sufficient()
    _ = group.map("grid-2", [])
    expect not group.is_sufficient() and group.implementations("grid-2") == "[]"
    _ = group.map("grid-2", ["a", "b"])
    expect not group.is_sufficient() and group.implementations("grid-2") == "[]"
  })
}

test "a draft gets nothing from another's products" {
  with_server(() => {
    _ = proven_group(["a", "b"])
    other = new_group("cs")
    _ = other.map("grid", ["a", "b"])
    _ = other.register(other.maker, "p")
    expect other.implementations("grid") == "[]"
  })
}

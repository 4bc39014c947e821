import server/scenarios { anonymous }
import /src/scenes { new_group, refusal, with_server }

with scenarios

test "an editor maps features to tests, and may rewrite them in review" {
  with_server(() => {
    group = new_group("css")
    expect group.chair.put("/drafts/css/features/grid", `{"title":"G","tests":[]}`).status() == 403
    expect refusal(group.map("subgrid", ["s"], relies_on: ["grid"])) == "409 unknown_feature"
    expect group.map("grid", ["a", "b"]).status() == 204
    expect group.map("subgrid", ["s"], relies_on: ["grid"]).status() == 204
    expect group.map("grid", ["c"], at_risk: true).status() == 204

    listed = anonymous().get("/drafts/css/features")
    expect listed.json_at("features.0.tests") == `["c"]`
    expect listed.json_at("features.0.at_risk") == "true"
    expect listed.json_at("features.1.relies_on") == `["grid"]`
  })
}

test "after the call for implementations, a feature can only gain tests" {
  with_server(() => {
    group = new_group("css")
    for id in ["grid", "flex"] { _ = group.map(id, ["a"]) }
    _ = group.call()

    expect group.map("grid", ["b", "a"]).status() == 204
    expect refusal(group.map("grid", ["b"])) == "409 needs_review"
    expect refusal(group.map("grid", ["a", "b"], at_risk: true)) == "409 needs_review"
    expect refusal(group.map("grid", ["a", "b"], relies_on: ["flex"])) == "409 needs_review"
    expect refusal(group.map("masonry", ["m"])) == "409 needs_review"
  })
}

test "a draft's features and tests are limited" {
  tests = Set.of(List.filled_by(40, number => outline.TestName("t{number}")))
  feature = Feature { title: "F", tests, relies_on: Set(), at_risk: false }
  var features = Map<Text, Feature>()
  for number in 0..500 { features["f{number}"] = feature }
  check_size(features)

  features["f0"].tests.add("one more")
  expect check_size(features) fails error.Error { code: "too_many_tests", .. }
  features["f500"] = feature
  expect check_size(features) fails error.Error { code: "too_many_features", .. }
}

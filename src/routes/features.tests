import server/scenarios { anonymous }
import /src/scenes { Group, new_group, refusal, with_server }

with scenarios

test "an editor maps features to tests, and may rewrite them in review" {
  with_server(() => {
    group = new_group("css")
    expect group.chair.put("/drafts/css/features/grid", `{"title":"G","tests":[]}`).status() == 403
    expect refusal(group.map("subgrid", ["s"], relies_on: ["grid"])) == "409 unknown_feature"
    expect group.map("grid", ["a", "b"]).status() == 204
    expect group.map("subgrid", ["s"], relies_on: ["grid"]).status() == 204
    expect group.map("grid", ["c"], at_risk: true).status() == 204

    listed = anonymous().get("/drafts/css/features")
    expect listed.json_at("features.0.tests") == `["c"]`
    expect listed.json_at("features.0.at_risk") == "true"
    expect listed.json_at("features.1.relies_on") == `["grid"]`
  })
}

test "after the call for implementations, a feature can only gain tests" {
  with_server(() => {
    group = new_group("css")
    for id in ["grid", "flex"] { _ = group.map(id, ["a"]) }
    _ = group.call()

    expect group.map("grid", ["b", "a"]).status() == 204
    expect refusal(group.map("grid", ["b"])) == "409 needs_review"
    expect refusal(group.map("grid", ["a", "b"], at_risk: true)) == "409 needs_review"
    expect refusal(group.map("grid", ["a", "b"], relies_on: ["flex"])) == "409 needs_review"
    expect refusal(group.map("masonry", ["m"])) == "409 needs_review"
    retitled = `{"title":"Other","tests":["b","a"]}`
    expect refusal(group.editor.put("/drafts/css/features/grid", retitled)) == "409 needs_review"
  })
}

test "a draft's features and tests are limited" {
  tests = Set.of(List.filled_by(40, number => outline.TestName("t{number}")))
  feature = Feature { title: "F", tests, relies_on: Set(), at_risk: false }
  var features = Map<Text, Feature>()
  for number in 0..500 { features["f{number}"] = feature }
  check_size(features, 1_500)
  expect check_size(features, 1_501) fails error.Error { code: "too_many_ids", .. }

  features["f0"].tests.add("one more")
  expect check_size(features, 0) fails error.Error { code: "too_many_tests", .. }
  features["f500"] = feature
  expect check_size(features, 0) fails error.Error { code: "too_many_features", .. }
}

// Each of these relies on the one before, and only masonry is at risk.
fn group_with_chain() -> Group {
  group = new_group("css")
  _ = group.map("grid", ["g"])
  _ = group.map("masonry", ["m"], relies_on: ["grid"], at_risk: true)
  _ = group.map("lanes", ["l"], relies_on: ["masonry"])
  _ = group.map("gaps", ["p"], relies_on: ["lanes"])
  _ = group.call()
  group
}

test "an at-risk feature is dropped without review, along with whatever relies on it" {
  with_server(() => {
    group = group_with_chain()
    warned = group.get("/features")
    for at in 0..4 {
      is_grid = warned.text_at("features.{at}.id") == "grid"
      expect warned.json_at("features.{at}.may_leave_without_review") == "{not is_grid}"
    }

    expect group.maker.delete("/drafts/css/features/masonry").status() == 403
    expect group.drop_feature("masonry").body
      == `{"dropped":["masonry","lanes","gaps"],"stage":"candidate"}`
    expect group.drop_feature("masonry").status() == 404

    left = group.get("/features")
    expect left.int_at("features.size") == 1 and left.int_at("dropped.size") == 3
    expect left.text_at("dropped.0.along_with") == "masonry"
  })
}

test "dropping an unmarked feature sends the draft back, where it can be restored" {
  (id, count) = each(("grid", 4), ("lanes", 2))
  with_server(() => {
    group = group_with_chain()
    expect group.drop_feature(id).int_at("dropped.size") == count
    expect group.get("").text_at("review_reason") == "unmarked_feature_dropped"

    expect group.map(id, ["new"]).status() == 204
    expect group.get("/features").int_at("dropped.size") == count - 1
  })
}

import tasks
import server/scenarios { anonymous, power_loss, start }
import /src/scenes {
  candidate_group, Group, group_with_cut_tests, new_group, proven_group, refusal, with_server,
}

with scenarios

test "a chair asks for a waiver of a shortfall, one at a time" {
  with_server(() => {
    group = group_with_cut_tests()
    for other in [group.editor, group.director] {
      expect Group { ..group, chair: other }.ask_waiver("grid").status() == 403
    }

    expect refusal(group.ask_waiver("nope")) == "409 no_shortfall"
    asked = group.ask_waiver("grid")
    expect asked.status() == 201 and asked.text_at("status") == "pending"
    expect asked.text_at("feature") == "grid" and asked.json_at("dropped") == "false"
    expect asked.json_at("missing_tests") == `["b","c"]`
    expect asked.text_at("request.text") == "We asked too much."
    expect asked.text_at("request.author.name") == "css-chair" and not asked.contains("ruling")
    expect group.get("/waivers/{asked.text_at("id")}").body == asked.body
    expect refusal(group.ask_waiver("grid")) == "409 already_pending"

    _ = group.map("grid", ["a", "b", "c"])
    expect refusal(group.ask_waiver("grid")) == "409 no_shortfall"
  })
}

test "a draft's waivers come in pages, oldest first, without their tests" {
  with_server(() => {
    (group, other) = (new_group("css"), new_group("cs"))
    features: List<Text> = ["grid", "flex", "masonry"]
    for id in features { _ = group.map(id, ["a"]) }
    _ = (group.call(), group.reopen())
    for id in features { _ = group.map(id, []) }
    ids = features.map(id => group.ask_waiver(id).text_at("id"))

    first = group.get("/waivers?limit=2")
    expect first.int_at("waivers.size") == 2 and not first.contains("missing_tests")
    expect (first.text_at("waivers.0.id"), first.text_at("waivers.1.id")) == (ids[0], ids[1])
    second = group.get("/waivers?from={first.text_at("next")}")
    expect second.int_at("waivers.size") == 1 and second.text_at("waivers.0.feature") == "masonry"

    expect other.get("/waivers").body == `{"waivers":[]}`
    expect other.get("/waivers/{ids[0]}").status() == 404
    expect anonymous().get("/drafts/nope/waivers").status() == 404
  })
}

fn grant_json(id: Str, feature: Str, dropped: Bool, test_count: Int) -> Text {
  """
    \{"id":"{id}","feature":"{feature}","dropped":{dropped},"test_count":{test_count}}
    """
}

test "a director's ruling is final, but a chair who's refused may ask again" {
  with_server(() => {
    group = group_with_cut_tests()
    evidence = group.get("/evidence").body
    first = group.ask_waiver("grid").text_at("id")
    expect Group { ..group, director: group.chair }.rule_on_waiver(first, "granted").status() == 403
    expect group.rule_on_waiver("nope", "granted").status() == 404

    refused = group.rule_on_waiver(first, "refused")
    expect refused.status() == 200 and refused.text_at("status") == "refused"
    expect refused.text_at("ruling.verdict") == "refused"
    expect refused.text_at("ruling.reason.author.name") == "director"
    expect group.get("/waivers/{first}").body == refused.body
    expect refusal(group.rule_on_waiver(first, "granted")) == "409 already_ruled"
    expect group.stage() == "candidate" and group.get("/evidence").body == evidence

    second = group.waive("grid")
    expect refusal(group.rule_on_waiver(second, "granted")) == "409 already_ruled"
    expect group.shortfalls() == "[]"
    expect group.grants() == "[{grant_json(second, "grid", false, 2)}]"
    listed = group.get("/waivers")
    expect listed.int_at("waivers.size") == 2
    expect listed.text_at("waivers.0.status") == "refused"
    expect listed.text_at("waivers.1.status") == "granted"
  })
}

test "a waiver whose shortfall has shrunk, grown or gone can be refused, but not granted" {
  with_server(() => {
    group = group_with_cut_tests()
    asked = group.ask_waiver("grid")
    id = asked.text_at("id")
    _ = group.reopen()
    _ = match each(0..5) {
      0 => group.map("grid", ["a", "b"])
      1 => group.map("grid", [])
      2 => group.map("grid", ["c"])
      3 => group.map("grid", ["a", "b", "c"])
      else => group.drop_feature("grid")
    }

    evidence = group.get("/evidence").body
    expect refusal(group.rule_on_waiver(id, "granted")) == "409 stale_waiver"
    expect group.get("/waivers/{id}").body == asked.body
    expect group.rule_on_waiver(id, "refused").status() == 200
    expect group.get("/evidence").body == evidence
  })
}

test "a stale waiver stays pending, and can be granted once the shortfall matches it again" {
  with_server(() => {
    group = proven_group(["a", "b", "c"])
    _ = (group.reopen(), group.map("grid", ["a"]))
    id = group.ask_waiver("grid").text_at("id")
    _ = group.map("grid", ["a", "b"])
    expect refusal(group.rule_on_waiver(id, "granted")) == "409 stale_waiver"
    expect refusal(group.ask_waiver("grid")) == "409 already_pending"

    _ = group.map("grid", ["a"])
    expect group.rule_on_waiver(id, "granted").status() == 200
    expect group.get("/commitments/grid").body
      == `{"feature":"grid","must_stay":true,"tests":["a"],"unmapped_tests":[]}`
  })
}

test "waiving a drop leaves the feature's tests owed, and a call commits to keeping it afresh" {
  with_server(() => {
    dropped = `[{"feature":"flex","dropped":true,"missing_tests":[]}]`
    group = new_group("css")
    _ = (group.map("grid", ["a"]), group.map("flex", ["f", "g"]), group.call())
    expect group.drop_feature("flex").text_at("stage") == "review" and group.shortfalls() == dropped

    id = group.waive("flex")
    expect group.shortfalls() == "[]" and group.grants() == "[{grant_json(id, "flex", true, 0)}]"
    _ = group.map("flex", ["f"])
    expect group.shortfalls() == `[{"feature":"flex","dropped":false,"missing_tests":["g"]}]`
    _ = (group.call(), group.drop_feature("flex"))
    expect group.shortfalls() == dropped
  })
}

test "anyone can see which tests a dropped feature takes with it, even once its drop is waived" {
  with_server(() => {
    group = candidate_group(["b", "a"])
    expect group.get("/commitments/grid").body
      == `{"feature":"grid","must_stay":true,"tests":["a","b"],"unmapped_tests":[]}`

    _ = (group.drop_feature("grid"), group.map("grid-2", ["a"]))
    expect group.get("/commitments/grid").body
      == `{"feature":"grid","must_stay":true,"tests":["a","b"],"unmapped_tests":["b"]}`
    expect group.get("/commitments/grid-2").body
      == `{"feature":"grid-2","must_stay":false,"tests":[],"unmapped_tests":[]}`

    expect group.get("/waivers/{group.waive("grid")}").json_at("missing_tests") == "[]"
    other = new_group("cs")
    _ = (group.call(), other.map("flex", ["b"]))
    expect group.get("/commitments/grid").body
      == `{"feature":"grid","must_stay":false,"tests":["a","b"],"unmapped_tests":["b"]}`
    expect group.get("/commitments/grid-2").body
      == `{"feature":"grid-2","must_stay":true,"tests":["a"],"unmapped_tests":[]}`

    expect group.get("/commitments/nope").status() == 404
    expect other.get("/commitments/grid").status() == 404
    expect anonymous().get("/drafts/nope/commitments/grid").status() == 404
  })
}

test "an at-risk feature owes its own tests, and a waived one is only owed again after a call" {
  with_server(() => {
    lacks_n = `[{"feature":"masonry","dropped":false,"missing_tests":["n"]}]`
    group = new_group("css")
    _ = (group.map("grid", ["a"]), group.map("masonry", ["m", "n"], at_risk: true))
    _ = (group.call(), group.drop_feature("masonry"), group.reopen())
    _ = (group.map("masonry", ["m"], at_risk: true), group.map("grid", ["a", "n"]))
    expect group.shortfalls() == lacks_n

    _ = group.waive("masonry")
    for is_called in [false, true] {
      expect group.map("masonry", ["m", "n"], at_risk: true).status() == 204
      if is_called { _ = (group.call(), group.reopen()) }
      expect group.map("masonry", ["m"], at_risk: true).status() == 204
      expect group.shortfalls() == if is_called { lacks_n } else { "[]" }
    }
  })
}

test "the evidence lists grants in the order that they were asked for" {
  with_server(() => {
    group = new_group("css")
    _ = (group.map("grid", ["a"]), group.map("flex", ["a"]), group.call())
    _ = (group.drop_feature("flex"), group.map("grid", []))
    (grid, flex) = (group.ask_waiver("grid").text_at("id"), group.ask_waiver("flex").text_at("id"))
    for id in [flex, grid] { _ = group.rule_on_waiver(id, "granted") }
    expect group.grants()
      == "[{grant_json(grid, "grid", false, 1)},{grant_json(flex, "flex", true, 0)}]"
    expect new_group("cs").grants() == "[]"
  })
}

test "of two requests or two rulings that race, one is taken, and it outlasts a power loss" {
  set_time_limit(120s)
  with_server(() => {
    group = group_with_cut_tests()
    (asked, ruled) = simulate(only: [], () => {
      statuses = tasks.map_index(2, _ => group.ask_waiver("grid").status())
      id = group.get("/waivers").text_at("waivers.0.id")
      verdicts = ["granted", "refused"]
      (statuses, tasks.map_index(2, at => group.rule_on_waiver(id, verdicts[at]).status()))
    })

    power_loss()
    start([])
    expect asked.sorted() == [201, 409]
    expect ruled == if group.shortfalls() == "[]" { [200, 409] } else { [409, 200] }
  })
}

test "a test that's cut as a director grants a waiver isn't waived" {
  set_time_limit(120s)
  with_server(() => {
    group = group_with_cut_tests()
    id = group.ask_waiver("grid").text_at("id")
    _ = group.reopen()
    statuses = simulate(only: [], () => tasks.map_index(2, at => match at {
      0 => group.rule_on_waiver(id, "granted").status()
      else => group.map("grid", []).status()
    }))

    missing = group.get("/evidence").json_at("shortfalls.0.missing_tests")
    if group.grants() == "[]" {
      expect statuses == [409, 204] and missing == `["a","b","c"]`
    } else {
      expect statuses == [200, 204] and missing == `["a"]`
    }
  })
}

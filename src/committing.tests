import server/scenarios { kill, start }
import ./scenes { group_with_cut_tests, new_group, refusal, with_server }

with scenarios

test "a test that's cut after a call is missed, through later reviews and restarts" {
  with_server(() => {
    group = group_with_cut_tests()
    match each(0..3) {
      0 => {}
      1 => expect (group.reopen().status(), group.call().status()) == (200, 200)
      else => {
        kill()
        start([])
      }
    }

    expect group.is_sufficient()
    expect group.shortfalls() == `[{"feature":"grid","dropped":false,"missing_tests":["b","c"]}]`
    expect refusal(group.request()) == "409 unwaived_shortfalls"
  })
}

test "missing tests are sorted, and putting them back clears the shortfall" {
  with_server(() => {
    group = new_group("css")
    _ = (group.map("grid", ["c", "a", "b"]), group.call(), group.reopen(), group.map("grid", ["b"]))
    expect group.shortfalls() == `[{"feature":"grid","dropped":false,"missing_tests":["a","c"]}]`
    expect new_group("cs").shortfalls() == "[]"
    _ = group.drop_feature("grid")
    expect group.shortfalls() == `[{"feature":"grid","dropped":true,"missing_tests":[]}]`
    _ = group.map("grid", ["a", "b", "c"])
    expect group.shortfalls() == "[]"
  })
}

test "a late mark lets a feature leave without review, but not without a shortfall" {
  with_server(() => {
    group = new_group("css")
    _ = (group.map("grid", ["a"]), group.map("flex", ["f"]))
    _ = group.map("gap", ["g"], relies_on: ["flex"])
    _ = group.map("masonry", ["m"], at_risk: true)
    _ = group.map("lanes", ["l"], relies_on: ["masonry"])
    expect group.call().status() == 200 and group.shortfalls() == "[]"
    expect group.drop_feature("masonry").json_at("dropped") == `["masonry","lanes"]`
    expect group.shortfalls() == "[]"
    expect group.reopen().status() == 200 and group.shortfalls() == "[]"
    expect group.map("flex", ["f"], at_risk: true).status() == 204 and group.shortfalls() == "[]"
    expect group.call().status() == 200 and group.shortfalls() == "[]"

    expect group.drop_feature("flex").text_at("stage") == "candidate"
    expect group.shortfalls()
      == `[{"feature":"flex","dropped":true,"missing_tests":[]},`
        + `{"feature":"gap","dropped":true,"missing_tests":[]}]`
  })
}

fn numbered(count: Size) -> List<Text> { List.filled_by(count, number => Text("{number}")) }

test "a draft is committed to at most 40,000 mappings, including its dropped features'" {
  set_time_limit(120s)
  with_server(() => {
    group = new_group("css")
    for (id, count) in [("masonry", 20_000), ("lanes", 19_998)] {
      _ = (group.map(id, numbered(count), at_risk: true), group.call())
      _ = (group.drop_feature(id), group.reopen())
    }

    _ = (group.map("grid", numbered(1)), group.call())
    expect group.map("grid", numbered(2)).status() == 204
    features = group.get("/features").body
    expect refusal(group.map("grid", numbered(3))) == "409 too_many_commitments"
    expect group.get("/features").body == features and group.shortfalls() == "[]"

    _ = group.reopen()
    expect group.map("grid", numbered(3)).status() == 204
    expect refusal(group.call()) == "409 too_many_commitments" and group.stage() == "review"
    _ = group.map("grid", numbered(2))
    expect group.shortfalls() == "[]" and group.call().status() == 200

    other = new_group("cs")
    expect (other.map("grid", ["a"]).status(), other.call().status()) == (204, 200)
  })
}

import server/scenarios
import /src/scenes { Group, new_group, proven_group, refusal, with_server }

with scenarios

test "a run replaces the one before, and keeps only the tests that are mapped" {
  with_server(() => {
    group = new_group("css")
    _ = group.map("grid", ["a", "b"])
    _ = group.map("flex", ["b"])
    _ = group.register(group.maker, "lynx")
    expect group.get("/products/lynx/results").status() == 404

    _ = group.file(group.maker, "lynx", ["a"])
    expect group.file(group.maker, "lynx", ["b", "z"]).body == `{"recorded":1,"ignored":1}`
    expect group.get("/products/lynx/results").json_at("outcomes")
      == `{"flex":{"b":"passed"},"grid":{"b":"passed"}}`

    twice = `{"version":"1","outcomes":{"a":"failed","a":"passed"}}`
    expect group.maker.put("/drafts/css/products/lynx/results", twice).status() == 400
  })
}

// A pass at this version, with spaces after the JSON to make `size` bytes.
fn padded_run(version: Str, size: Size) -> Text {
  (`{"version":"` + version + `","outcomes":{"a":"passed"}}`).pad_end(size)
}

test "a run's body has at most 5 MiB" {
  with_server(() => {
    (group, path) = (proven_group(), "/drafts/css/products/p/results")
    expect group.maker.put(path, padded_run("2", 5_242_880)).status() == 200
    expect group.maker.put(path, padded_run("3", 5_242_881)).status() == 413
    expect group.get("/products/p/results").text_at("version") == "2"
  })
}

test "only a test that was sent as passed counts as passed" {
  (sent, count) = each((`,"b":"passed"`, 1), (`,"b":"failed"`, 0), (`,"b":"skipped"`, 0), ("", 0))
  with_server(() => {
    group = new_group("css")
    _ = group.map("grid", ["a", "b"])
    _ = group.register(group.maker, "lynx")
    outcomes = `{"a":"passed"` + sent + `}`
    body = `{"version":"1","outcomes":` + outcomes + `}`
    expect group.maker.put("/drafts/css/products/lynx/results", body).status() == 200
    expect group.get("/products/lynx/results").json_at("outcomes.grid") == outcomes
    expect group.get("/evidence").int_at("features.0.implementations.size") == count
  })
}

test "only a product's seated implementer files its results, and a chair may withdraw them" {
  with_server(() => {
    group = new_group("css")
    _ = group.register(group.maker, "lynx")
    for other in [group.rival, group.editor, group.chair, group.director] {
      expect group.file(other, "lynx", []).status() == 403
    }

    expect group.file(group.maker, "lynx", []).status() == 200
    _ = group.chair.delete("/drafts/css/seats/implementer/css-maker")
    expect group.file(group.maker, "lynx", []).status() == 403

    expect group.withdraw(group.rival, "lynx").status() == 403
    expect group.withdraw(group.chair, "lynx").status() == 204
    expect group.withdraw(group.chair, "lynx").status() == 404
  })
}

// The chair asks for advancement on the results of p and q, and then dismisses q's implementer.
fn group_after_dismissal() -> (Group, Text) {
  group = proven_group()
  report = group.request().text_at("id")
  expect group.chair.delete("/drafts/css/seats/implementer/css-rival").status() == 204
  (group, report)
}

test "a dismissed implementer may withdraw their own results, and do nothing else" {
  with_server(() => {
    (group, report) = group_after_dismissal()
    expect group.is_sufficient()
    for reply in [
      group.register(group.rival, "r"),
      group.file(group.rival, "q", ["a"]),
      group.disclose(group.rival, "q", "p"),
      group.confirm(group.rival, "q", ["grid"]),
      group.withdraw(group.rival, "p"),
    ] {
      expect reply.status() == 403
    }

    expect group.withdraw(group.rival, "q").status() == 204
    expect refusal(group.decide(report, "approved")) == "409 stale_report"
  })
}

test "a dismissed implementer's results count, and stay once the draft has advanced" {
  with_server(() => {
    (group, report) = group_after_dismissal()
    expect group.decide(report, "approved").status() == 200
    expect refusal(group.withdraw(group.rival, "q")) == "409 advanced"
  })
}

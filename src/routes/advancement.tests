import tasks
import server/scenarios { power_loss, start, wait }
import /src/scenes { Group, group_with_cut_tests, proven_group, refusal, with_server }

with scenarios

fn status_of(group: Group, report: Str) -> Text { group.get("/reports/{report}").text_at("status") }

test "a request needs a chair, a candidate, the evidence and an answer to each objection" {
  with_server(() => {
    group = proven_group(["a", "b"])
    expect group.editor.post("/drafts/css/reports", `{"text":"Go."}`).status() == 403
    _ = group.reopen()
    expect refusal(group.request()) == "409 wrong_stage"

    _ = group.map("masonry", ["m"], at_risk: true)
    _ = group.call()
    expect refusal(group.request()) == "409 insufficient_evidence"

    _ = group.drop_feature("masonry")
    objection = group.object(group.rival).text_at("id")
    expect refusal(group.request()) == "409 unanswered_objections"

    _ = group.answer(objection)
    id = group.request().text_at("id")
    expect group.stage() == "requested" and group.get("").text_at("report") == id
    report = group.get("/reports/{id}")
    expect report.text_at("evidence.dropped.0.id") == "masonry"
    expect report.int_at("objections.answered") == 1
  })
}

test "a report keeps its evidence, and lapses when another is requested" {
  with_server(() => {
    group = proven_group(["a", "b"])
    (first, second) = (group.request().text_at("id"), group.request().text_at("id"))
    expect status_of(group, first) == "lapsed" and status_of(group, second) == "pending"
    expect group.get("/reports").int_at("reports.size") == 2

    as_requested = group.get("/evidence").body
    _ = group.disclose(group.rival, "q", "p", ["grid"])
    expect group.get("/reports/{second}").json_at("evidence") == as_requested
  })
}

test "reports come in pages, oldest first, without their evidence" {
  with_server(() => {
    group = proven_group()
    _ = group.decide(group.request().text_at("id"), "declined")
    _ = (group.request(), group.request())

    first = group.get("/reports?limit=2")
    expect first.int_at("reports.size") == 2 and not first.contains("evidence")
    expect first.text_at("reports.0.status") == "declined"
    expect first.json_at("reports.0").contains("objections_at_ruling")
    expect first.text_at("reports.1.status") == "lapsed"
    expect not first.json_at("reports.1").contains("objections_at_ruling")

    last = group.get("/reports?limit=2&from={first.text_at("next")}")
    expect last.int_at("reports.size") == 1 and last.text_at("reports.0.status") == "pending"
    for field in [`"next"`, "evidence", "objections_at_ruling"] { expect not last.contains(field) }

    expect [0, 200, 201].map(limit => group.get("/reports?limit={limit}").status())
      == [400, 200, 400]
  })
}

test "a chair saves at most ten reports in any day, whatever becomes of them" {
  ending = each(0..3)
  with_server(() => {
    (group, other) = (proven_group(["a", "b"]), proven_group(["a", "b"], "svg"))
    for _ in 0..10 {
      wait(1h)
      report = group.request().text_at("id")
      if ending == 1 { expect group.decide(report, "declined").status() == 200 }
      if ending == 2 {
        expect (group.reopen().status(), group.call().status()) == (200, 200)
      }
    }

    expect group.request().status() == 409
    expect other.request().status() == 201

    wait(14h + 59m)
    expect refusal(group.request()) == "409 too_many_reports"
    wait(2m)  // The first is now a day old.
    expect group.request().status() == 201
    expect refusal(group.request()) == "409 too_many_reports"
  })
}

test "a draft can still advance after 200 reports have come to nothing" {
  set_time_limit(120s)
  with_server(() => {
    group = proven_group(["a", "b"])
    for _ in 0..200 {
      expect group.request().status() == 201
      wait(3h)  // A day's reports are limited.
    }

    _ = (group.reopen(), group.call())
    expect group.get("/reports?limit=200").int_at("reports.size") == 200
    last = group.request()
    expect last.status() == 201
    expect group.decide(last.text_at("id"), "approved").status() == 200
  })
}

test "a director advances a draft once every objection has a ruling, even a late one" {
  with_server(() => {
    group = proven_group(["a", "b"])
    report = group.request().text_at("id")
    objection = group.object(group.rival).text_at("id")
    expect refusal(group.decide(report, "approved")) == "409 unruled_objections"
    _ = group.answer(objection)
    expect refusal(group.decide(report, "approved")) == "409 unruled_objections"
    _ = group.rule(objection, "overruled")

    expect Group { ..group, director: group.chair }.decide(report, "approved").status() == 403
    expect group.decide(report, "approved").status() == 200
    power_loss()
    start([])
    expect group.stage() == "advanced" and status_of(group, report) == "approved"

    for reply in [
      group.decide(report, "declined"),
      group.reopen(),
      group.drop_feature("grid"),
      group.object(group.rival),
      group.file(group.maker, "p", []),
    ] {
      expect refusal(reply) == "409 advanced"
    }
  })
}

test "a report shows the objections as they stood at its ruling, for good" {
  with_server(() => {
    no_objections = `{"unanswered":0,"answered":0,"sustained":0,"overruled":0}`
    one_answered = `{"unanswered":0,"answered":1,"sustained":0,"overruled":0}`
    two_overruled = `{"unanswered":0,"answered":0,"sustained":0,"overruled":2}`
    group = proven_group(["a", "b"])
    requested = group.request()
    expect not requested.contains("objections_at_ruling")
    first = group.object(group.rival).text_at("id")
    _ = group.answer(first)
    declined = group.decide(requested.text_at("id"), "declined")
    expect declined.json_at("objections") == no_objections
    expect declined.json_at("objections_at_ruling") == one_answered

    report = group.request().text_at("id")
    second = group.object(group.rival).text_at("id")
    _ = (group.answer(second), group.rule(first, "overruled"), group.rule(second, "overruled"))
    approved = group.decide(report, "approved")
    expect approved.json_at("objections") == one_answered
    expect approved.json_at("objections_at_ruling") == two_overruled

    power_loss()
    start([])
    expect group.get("/reports").json_at("reports") == "[{declined.body},{approved.body}]"
    expect group.get("/reports/{report}").json_at("objections_at_ruling") == two_overruled
  })
}

test "a report whose evidence has changed can be declined, but not approved" {
  with_server(() => {
    group = proven_group(["a", "b"])
    report = group.request().text_at("id")
    _ = match each(0..4) {
      0 => group.disclose(group.rival, "q", "p", ["grid"])
      1 => group.file(group.maker, "p", ["a"], failed: ["b"])
      2 => group.map("grid", ["a", "b", "c"])
      else => group.withdraw(group.chair, "p")
    }

    expect refusal(group.decide(report, "approved")) == "409 stale_report"
    expect group.decide(report, "declined").text_at("status") == "declined"
    expect group.stage() == "candidate"
    expect refusal(group.decide(report, "approved")) == "409 not_pending"
  })
}

test "filing the same results again doesn't spoil a report" {
  with_server(() => {
    group = proven_group(["a", "b"])
    report = group.request().text_at("id")
    _ = group.file(group.maker, "p", ["b", "a"])
    expect group.decide(report, "approved").status() == 200
  })
}

test "a sustained objection ends the request, and the draft advances after another review" {
  with_server(() => {
    group = proven_group(["a", "b"])
    objection = group.object(group.rival).text_at("id")
    _ = group.answer(objection)
    first = group.request().text_at("id")
    _ = group.rule(objection, "sustained")
    expect group.get("").text_at("review_reason") == "objection_sustained"

    _ = group.call()
    second = group.request().text_at("id")
    expect refusal(group.decide(first, "approved")) == "409 not_pending"
    expect group.decide(second, "approved").status() == 200
  })
}

test "when an approval races with an objection and a disclosure, either it or they are refused" {
  set_time_limit(120s)
  with_server(() => {
    group = proven_group(["a", "b"])
    report = group.request().text_at("id")
    statuses = simulate(only: [], () => tasks.map_index(3, at => match at {
      0 => group.decide(report, "approved").status()
      1 => group.object(group.maker).status()
      else => group.disclose(group.rival, "q", "p", ["grid"]).status()
    }))

    expect statuses == if group.stage() == "advanced" { [200, 409, 409] } else { [409, 201, 200] }
  })
}

test "when an approval races with a dismissal and a withdrawal, only it can stop the withdrawal" {
  set_time_limit(120s)
  with_server(() => {
    group = proven_group(["a", "b"])
    report = group.request().text_at("id")
    statuses = simulate(only: [], () => tasks.map_index(3, at => match at {
      0 => group.decide(report, "approved").status()
      1 => group.withdraw(group.rival, "q").status()
      else => group.chair.delete("/drafts/css/seats/implementer/css-rival").status()
    }))

    expect (statuses[0], statuses[1])
      == if group.stage() == "advanced" { (200, 409) } else { (409, 204) }
  })
}

test "when an approval races with a removal, one of them is refused" {
  set_time_limit(120s)
  with_server(() => {
    group = proven_group(["a", "b"])
    report = group.request().text_at("id")
    statuses = simulate(only: [], () => tasks.map_index(2, at => match at {
      0 => group.decide(report, "approved").status()
      else => group.remove(group.rival, "q").status()
    }))

    expect statuses == if group.stage() == "advanced" { [200, 409] } else { [409, 204] }
  })
}

test "a shortfall holds up a request that nothing else does, until it's waived" {
  with_server(() => {
    group = group_with_cut_tests()
    expect refusal(group.request()) == "409 unwaived_shortfalls"
    _ = group.file(group.maker, "p", [])
    expect refusal(group.request()) == "409 insufficient_evidence"
    group.pass_both(["a"])
    objection = group.object(group.rival).text_at("id")
    expect refusal(group.request()) == "409 unanswered_objections"
    _ = (group.answer(objection), group.rule(objection, "overruled"))

    refused = group.ask_waiver("grid").text_at("id")
    expect refusal(group.request()) == "409 unwaived_shortfalls"
    _ = group.rule_on_waiver(refused, "refused")
    expect refusal(group.request()) == "409 unwaived_shortfalls"

    granted = group.waive("grid")
    requested = group.request()
    expect requested.status() == 201
    report = group.get("/reports/{requested.text_at("id")}")
    expect report.text_at("evidence.waivers.0.id") == granted
    expect report.json_at("evidence.waivers") == group.grants()
    expect report.json_at("evidence.shortfalls") == "[]"
    expect group.decide(report.text_at("id"), "approved").status() == 200
    expect refusal(group.ask_waiver("grid")) == "409 advanced"
  })
}

test "a draft that puts its tests back advances over a pending waiver" {
  with_server(() => {
    group = group_with_cut_tests()
    waiver = group.ask_waiver("grid").text_at("id")
    _ = group.map("grid", ["a", "b"])
    expect group.get("/evidence").json_at("shortfalls.0.missing_tests") == `["c"]`
    expect refusal(group.rule_on_waiver(waiver, "granted")) == "409 stale_waiver"
    stale = group.get("/waivers/{waiver}")
    expect stale.text_at("status") == "pending" and stale.json_at("missing_tests") == `["b","c"]`

    _ = group.map("grid", ["a", "b", "c"])
    expect group.shortfalls() == "[]"
    group.pass_both(["a", "b", "c"])
    requested = group.request()
    expect requested.status() == 201
    expect group.decide(requested.text_at("id"), "approved").status() == 200
    expect refusal(group.rule_on_waiver(waiver, "refused")) == "409 advanced"
  })
}

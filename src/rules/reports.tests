test "a request takes a new report, which a drop makes lapse" {
  rule = "a request takes a new report, which a drop makes lapse"
  var before = with_two_passes(sample_with_reliance())
  before.reports.put(("css", "lapsed"), report_on(before))
  id = each("lapsed", "missing", "new")
  broken = broken_by("chair", before, state => {
    state.reports.put(("css", "new"), report_on(before))
    set_stage(edit state, :requested(id))
  })

  expect broken == if id == "new" { "" } else { rule }

  set_stage(edit before, :requested("lapsed"))
  expect broken_by("chair", before, state => {
    drop_from(edit state, "masonry")
    for dependent in ["lanes", "gaps"] { drop_from(edit state, dependent, "masonry") }
  }) == rule
}

test "a chair's report only gains a director's ruling" {
  user = each("director", "chair", "editor")
  var before = with_two_passes(sample(:candidate))
  (report, reworded) = (report_on(before), report_on(before, "Nearly ready."))
  expect (broken_by(user, before, state => state.reports.put(("css", "1"), report)) == "")
    == (user == "chair")

  before.reports.put(("css", "1"), report)
  expect broken_by(user, before, state => state.reports.put(("css", "1"), reworded)) != ""
  expect broken_by(user, before, state => state.reports.remove(("css", "1"))) != ""

  ruled = Report {
    ..report,
    ruling: reporting.Decision { verdict: :declined, reason: statement("No.", "director") },
    objections_at_ruling: report.objections,
  }

  set_stage(edit before, :requested("1"))
  broken = broken_by(user, before, state => {
    state.reports.put(("css", "1"), ruled)
    set_stage(edit state, :candidate)
  })

  expect (broken == "") == (user == "director")
  before.reports.put(("css", "1"), ruled)
  expect broken_by(user, before, state => state.reports.put(("css", "1"), report)) != ""
}

fn recount(edit state: State, tally: Tally?) {
  _ = state.reports.update(("css", "1"), report => { report.objections_at_ruling = tally })
}

test "a report counts the objections as they stand at its request, and at its ruling" {
  rule = "a report counts the objections as they stand at its request, and at its ruling"
  var before = sample_with_report()
  outdated = report_on(before)
  late = Objection { complaint: statement("Slow."), answer: statement("No."), ruling: none }
  before.objections.put(("css", "1"), late)
  expect broken_by("chair", before, state => state.reports.put(("css", "2"), outdated)) == rule

  current = before.tally_objections("css")
  counted: Tally? = each(none, some(outdated.objections), some(current))
  is_ruled = each(false, true)
  broken = broken_by("director", before, state => {
    if is_ruled { decide(edit state, :declined) }
    recount(edit state, counted)
    set_stage(edit state, :candidate)
  })

  is_true = if is_ruled { counted == current } else { counted is none }
  expect broken == if is_true { "" } else { rule }

  decide(edit before, :declined)
  before.objections.put(("css", "2"), late)
  expect broken_by("director", before, state => recount(edit state, before.tally_objections("css")))
    == "a chair's report only gains a director's ruling"
}

test "a draft gains only a few reports a day" {
  (count, age) = (each(9, 10), each(-1s, 0s, 24h - 1s, 24h))
  var before = with_two_passes(sample(:candidate))
  report = report_on(before)
  earlier = Report {
    ..report,
    request: Statement { ..report.request, made_at: Moment.epoch() - age },
  }

  for number in 0..count { before.reports.put(("css", "{number}"), earlier) }
  expect broken_by("chair", before, state => state.reports.put(("css", "new"), report))
    == if count == 10 and 0s <= age < 24h { "a draft gains only a few reports a day" } else { "" }
}

test "a request needs sufficient evidence, and an answer to every objection" {
  rule = "a request needs sufficient evidence, and an answer to every objection"
  (is_built, is_answered) = (each(false, true), each(false, true))
  var before = if is_built { with_two_passes(sample(:candidate)) } else { sample(:candidate) }
  answer = if is_answered { some(statement("Fast.")) } else { none }
  before.objections.put(("css", "1"), Objection {
    complaint: statement("Slow."),
    answer,
    ruling: none,
  })

  expect broken_by("chair", before, state => state.reports.put(("css", "1"), report_on(before)))
    == if is_built and is_answered { "" } else { rule }
}

type Flaw = nothing | not_director | not_requested | one_product | stale_report | open_objection

test "a draft advances only on current evidence and every ruling" {
  flaw = each(Flaw.all)
  var before = sample_with_report()
  if flaw is :not_requested { set_stage(edit before, :candidate) }
  if flaw is :one_product | :stale_report { before.runs.remove(("css", "otter")) }
  if flaw is :one_product { before.reports.put(("css", "1"), report_on(before)) }
  if flaw is :open_objection {
    objection = Objection { complaint: statement("Slow."), answer: statement("No."), ruling: none }
    before.objections.put(("css", "1"), objection)
  }

  broken = if flaw is :not_director {
    broken_by("chair", before, state => set_stage(edit state, :advanced("1")))
  } else {
    broken_by("director", before, state => advance(edit state))
  }

  expect broken == match flaw {
    :nothing => ""
    :one_product | :stale_report => "an approved report is sufficient and current"
    else => "a director advances a draft on request, after every ruling"
  }
}

test "a draft advances just when its pending report is approved" {
  rule = "a draft advances just when its pending report is approved"
  verdict: reporting.Verdict? = each(none, some(:approved), some(:declined))
  stage: lifecycle.Stage = each(:candidate, :requested("1"), :advanced("1"))
  var before = sample_with_report()
  broken = broken_by("director", before, state => {
    if verdict is some(given) { decide(edit state, given) }
    set_stage(edit state, stage)
  })

  expect broken == match (verdict, stage) {
    (some(:approved), :advanced(_)) | (some(:declined), :candidate) => ""
    (none, :candidate | :requested(_)) => ""
    else => rule
  }

  set_stage(edit before, :candidate)
  expect broken_by("director", before, state => decide(edit state, :declined)) == rule
}

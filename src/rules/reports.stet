// What it takes to request advancement, and how its report may change.
part of state

fn check_report_rules(before: State, after: State, edit tx: Tx) {
  kept_lapse = tx.keeps_rule(
    "a request takes a new report, which a drop makes lapse",
    lapsed_reports_stay_lapsed(before, after),
  )
  proved require kept_lapse

  kept_reports = tx.keeps_rule(
    "a chair's report only gains a director's ruling",
    reports_stand(before, after, tx),
  )
  proved require kept_reports

  kept_counts = tx.keeps_rule(
    "a report counts the objections as they stand at its request, and at its ruling",
    reports_count_objections(before, after),
  )
  proved require kept_counts

  tx.guard_rule("a draft gains only a few reports a day", reports_come_slowly(before, after, tx))

  kept_readiness = tx.keeps_rule(
    "a request needs sufficient evidence, and an answer to every objection",
    requests_are_ready(before, after),
  )
  proved require kept_readiness
}

fn lapsed_reports_stay_lapsed(before: State, after: State) -> Bool {
  after.drafts.all_changes(before.drafts, (draft, _, now) => {
    some(:requested(id)) = now?.stage else return true
    before.awaits(draft, id)
      or (after.reports.has((draft, id)) and not before.reports.has((draft, id)))
  })
    and after.features.all_changes(before.features, ((draft, _), _, now) => {
      now is not none or after.drafts.get(draft)?.stage is not some(:requested(_))
    })
}

fn State.awaits(self, draft: Str, report: Str) -> Bool {
  @drafts.get(draft)?.stage is some(:requested(id)) and id == report
}

fn reports_stand(before: State, after: State, tx: Tx) -> Bool {
  after.reports.all_changes(before.reports, ((draft, _), was, now) => {
    later = now else return false
    earlier = was else return later.ruling is none and before.holds(draft, tx.user_id, :chair)
    unruled = Report { ..later, ruling: none, objections_at_ruling: earlier.objections_at_ruling }
    is_director(tx) and earlier.ruling is none and unruled == earlier
  })
}

fn reports_count_objections(before: State, after: State) -> Bool {
  after.reports.all_changes(before.reports, ((draft, _), was, now) => {
    report = now else return true
    tally = after.tally_objections(draft)
    (was is not none or report.objections == tally)
      and report.objections_at_ruling == if report.ruling is none { none } else { some(tally) }
  })
}

fn reports_come_slowly(before: State, after: State, tx: Tx) -> Bool {
  after.reports.all_changes(before.reports, ((draft, _), was, _) => {
    was is not none or after.count_recent_reports(draft, tx.now) <= max_daily_reports
  })
}

fn requests_are_ready(before: State, after: State) -> Bool {
  after.reports.all_changes(before.reports, ((draft, _), was, now) => match (was, now) {
    (none, some(report)) => report.evidence.is_sufficient and after.has_every_answer(draft)
    else => true
  })
}

// What it takes for a draft to advance.
part of state

fn check_advancing_rules(before: State, after: State, edit tx: Tx) {
  kept_evidence = tx.keeps_rule(
    "an approved report is sufficient and current",
    approved_reports_are_current(before, after),
  )
  proved require kept_evidence

  kept_advancement = tx.keeps_rule(
    "a director advances a draft on request, after every ruling",
    advancement_is_earned(before, after, tx),
  )
  proved require kept_advancement

  kept_decision = tx.keeps_rule(
    "a draft advances just when its pending report is approved",
    rulings_decide_reports(before, after),
  )
  proved require kept_decision
}

// The central rule: a draft only advances if each of its features has two independent
// implementations. On each write, `approved_reports_are_current` guards it through the evidence.
spec fn advances_only_if_built(before: State, after: State) -> Bool {
  every draft: Text {
    if before.is_open(draft) and not after.is_open(draft) { before.is_built(draft) }
  }
}

fn approved_reports_are_current(before: State, after: State) -> Bool {
  after.drafts.all_changes(before.drafts, (draft, _, now) => {
    some(:advanced(id)) = now?.stage else return true
    report = before.reports.get((draft, id)) else return false
    report.evidence.is_sufficient and before.bears_out(draft, report)
  })
}

fn advancement_is_earned(before: State, after: State, tx: Tx) -> Bool {
  after.drafts.all_changes(before.drafts, (draft, was, now) => {
    some(:advanced(id)) = now?.stage else return true
    is_director(tx) and was?.stage == some(:requested(id)) and before.has_every_ruling(draft)
  })
}

fn rulings_decide_reports(before: State, after: State) -> Bool {
  after.drafts.all_changes(before.drafts, (draft, _, now) => {
    some(:advanced(id)) = now?.stage else return true
    after.reports.get((draft, id))?.ruling?.verdict is some(:approved)
  })
    and after.reports.all_changes(before.reports, ((draft, id), _, now) => {
      verdict = now?.ruling?.verdict else return true
      stage = after.drafts.get(draft)?.stage
      before.awaits(draft, id) and match verdict {
        :approved => stage == some(:advanced(id))
        :declined => stage is some(:candidate)
      }
    })
}

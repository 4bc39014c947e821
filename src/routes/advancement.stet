// The routes for a draft's evidence, and for the reports on which it advances.
import error
import json { Json }
import server/http { Anyone, Created, Reply, Request, Response, SignedIn, Staff }
import server/verbs { Verbs }
import /src/access
import /src/assessment { Evidence }
import /src/dissent { Tally }
import /src/lifecycle { Stage }
import /src/reporting { Decision, max_daily_reports, Report, Verdict }
import /src/state { database, State }
import /src/words { Prose, Statement }
import ./paging { Paging }

pub fn add_routes(edit router: http.Router<Text>) {
  router.read("GET /drafts/:draft/reports", list_reports)
  router.read("GET /drafts/:draft/reports/:id", show_report)

  // These assess the whole draft, which for the largest takes about as long as the default allows.
  router.with(http.Options { cpu: 5s }, group => {
    group.read("GET /drafts/:draft/evidence", show_evidence)
    group.write("POST /drafts/:draft/reports", request_advancement)
    group.write("POST /drafts/:draft/reports/:id/ruling", rule)
  })
}

fn show_evidence(_: Anyone, request: Request, draft: Str) -> Evidence {
  database.read(request, state => {
    _ = error.found(state.drafts.get(draft))
    state.evidence_for(draft)
  })
}

// A report lapses if the draft moves on before a director has ruled on it.
type ReportStatus = pending | lapsed | approved | declined

// The evidence can be large, so it's only sent to someone who asks for this one report.
data ReportView is Json {
  id: Text,
  status: ReportStatus,
  request: Statement,
  objections: Tally,
  objections_at_ruling: Tally?,
  ruling: Decision?,
  evidence: Evidence? = none,
}

fn summary_of(id: Str, report: Report, stage: Stage) -> ReportView {
  status: ReportStatus = match report.ruling?.verdict {
    some(:approved) => :approved
    some(:declined) => :declined
    none => if stage == :requested(id) { :pending } else { :lapsed }
  }

  ReportView {
    id,
    status,
    request: report.request,
    objections: report.objections,
    objections_at_ruling: report.objections_at_ruling,
    ruling: report.ruling,
  }
}

data NewRequest is Json { text: Prose }

spec fn is_ready(state: State, draft: Str) -> Bool {
  state.drafts.row(draft)?.stage is some(:candidate | :requested(_))
    and state.is_built(draft)
    and state.meets_commitments(draft)
    and state.tally_objections(draft).unanswered == 0
}

fn request_advancement(
  caller: SignedIn<Text>,
  request: Request,
  draft: Str,
  new: NewRequest,
) -> Response {
  database.write(request, caller, (state, tx) => {
    // The report that now waits for a director has the evidence as it stands.
    claim if succeeds {
      state.drafts.row(draft)?.stage is some(:requested(pending))
        and state.reports.row((draft, pending)) is some(saved)
        and (old state).is_current(draft, saved.evidence.value)
    }

    // Nothing in a draft's past shuts it out. Once it's ready, a chair waits a day at most.
    claim if (old state).holds(draft, old tx.user_id, :chair)
        and is_ready(old state, draft)
        and (old state).has_no_report_after(draft, old tx.now - 24h) {
      succeeds
    }

    id = tx.new_id()
    requested = access.permit(state, tx, draft, :preside).after(:request(id))
    if state.count_recent_reports(draft, tx.now) >= max_daily_reports {
      fail error.conflict(
        "A draft gets at most {max_daily_reports} reports in 24 hours.",
        code: "too_many_reports",
      )
    }

    evidence = state.evidence_for(draft)
    if not evidence.is_sufficient {
      fail error.conflict(
        "The draft needs features, each with two independent implementations.",
        code: "insufficient_evidence",
      )
    }

    objections = state.tally_objections(draft)
    if objections.unanswered > 0 {
      fail error.conflict("Every objection needs an answer.", code: "unanswered_objections")
    }

    if not evidence.shortfalls.is_empty() {
      fail error.conflict(
        "Every shortfall has to be undone or waived.",
        code: "unwaived_shortfalls",
      )
    }

    report = Report {
      request: access.sign(tx, new.text),
      evidence: Frozen.of(evidence),
      objections,
    }

    state.reports.insert((draft, id), report)
    state.drafts.put(draft, requested)
    Created(summary_of(id, report, requested.stage)).respond()
  })
}

data ReportPage is Json { reports: List<ReportView>, next: Text? }

fn list_reports(_: Anyone, request: Request, draft: Str, wanted: Paging) -> ReportPage {
  database.read(request, state => {
    stage = error.found(state.drafts.get(draft)).stage
    rows = state.reports.all().under(draft)
    page = rows.page(wanted.from, wanted.limit, ((_, id), report) => summary_of(id, report, stage))
    ReportPage { reports: page.items, next: page.next }
  })
}

fn show_report(_: Anyone, request: Request, draft: Str, id: Str) -> ReportView {
  database.read(request, state => {
    stage = error.found(state.drafts.get(draft)).stage
    report = error.found(state.reports.get((draft, id)))
    ReportView { ..summary_of(id, report, stage), evidence: report.evidence.value }
  })
}

data NewRuling is Json { verdict: Verdict, text: Prose }

fn rule(caller: Staff<Text>, request: Request, draft: Str, id: Str, new: NewRuling) -> Response {
  database.write(request, caller, (state, tx) => {
    // The stored verdict is the one that the director sent.
    claim if succeeds {
      state.reports.row((draft, id))?.ruling?.verdict == new.verdict
    }

    current = access.permit(state, tx, draft, :rule)
    var report = error.found(state.reports.get((draft, id)))
    if current.stage != :requested(id) or report.ruling is not none {
      fail error.conflict("That report isn't waiting for a ruling.", code: "not_pending")
    }

    if new.verdict is :approved { check_approval(state, draft, report) }
    ruled = current.after(if new.verdict is :approved { :approve } else { :decline })
    report.ruling = Decision { verdict: new.verdict, reason: access.sign(tx, new.text) }
    report.objections_at_ruling = state.tally_objections(draft)
    state.reports.put((draft, id), report)
    state.drafts.put(draft, ruled)
    http.json_of(200, summary_of(id, report, ruled.stage))
  })
}

// Results, disclosures and objections keep coming while a report waits.
fn check_approval(state: State, draft: Str, report: Report) {
  if not report.evidence.is_sufficient { panic("a report is only made from sufficient evidence") }
  if not report.evidence.shortfalls.is_empty() { panic("a report is never made with a shortfall") }
  if not state.bears_out(draft, report) {
    fail error.conflict(
      "The evidence has changed, so a chair has to ask again.",
      code: "stale_report",
    )
  }

  if not state.has_every_ruling(draft) {
    fail error.conflict("Every objection needs a ruling.", code: "unruled_objections")
  }
}

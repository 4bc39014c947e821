// The routes for reading a commitment, asking to have a shortfall waived, and ruling on that.
import error
import json { Json }
import server/http { Anyone, Created, Reply, Request, Response, SignedIn, Staff }
import server/verbs { Verbs }
import /src/access
import /src/committing { Commitment, Shortfall }
import /src/outline { TestName }
import /src/state { database, State }
import /src/waiving { Ruling, Status, Verdict, Waiver }
import /src/words { Prose, Slug, Statement }
import ./paging { Paging }

pub fn add_routes(edit router: http.Router<Text>) {
  router.read("GET /drafts/:draft/waivers", list)

  // The largest commitment or waiver takes about as long as the default allows.
  router.with(http.Options { cpu: 5s }, group => {
    group.read("GET /drafts/:draft/commitments/:feature", show_commitment)
    group.write("POST /drafts/:draft/waivers", ask)
    group.read("GET /drafts/:draft/waivers/:id", show)
    group.write("POST /drafts/:draft/waivers/:id/ruling", rule)
  })
}

data CommitmentView is Json {
  feature: Text,
  must_stay: Bool,
  tests: List<TestName>,
  unmapped_tests: List<TestName>,
}

fn show_commitment(_: Anyone, request: Request, draft: Str, feature: Str) -> CommitmentView {
  database.read(request, state => {
    key = (draft, feature)
    if not state.features.has(key) and not state.dropped.has(key) { fail error.not_found() }

    // A feature that has only been in review has no row.
    commitment = state.commitments.get(key) else Commitment {}
    CommitmentView {
      feature,
      must_stay: commitment.must_stay,
      tests: commitment.tests.keys().sorted(),
      unmapped_tests: commitment.unmapped_in(state.outline_of(draft)),
    }
  })
}

// The tests can be many, so they're left out of a list of waivers.
data WaiverView is Json {
  id: Text,
  feature: Text,
  dropped: Bool,
  missing_tests: List<TestName>? = none,
  status: Status,
  request: Statement,
  ruling: Ruling?,
}

fn summary_of(id: Str, waiver: Waiver) -> WaiverView {
  WaiverView {
    id,
    feature: waiver.shortfall.feature,
    dropped: waiver.shortfall.dropped,
    status: waiver.status(),
    request: waiver.request,
    ruling: waiver.ruling,
  }
}

fn view_of(id: Str, waiver: Waiver) -> WaiverView {
  WaiverView { ..summary_of(id, waiver), missing_tests: waiver.shortfall.missing_tests }
}

data NewWaiver is Json { feature: Slug, text: Prose }

fn ask(caller: SignedIn<Text>, request: Request, draft: Str, new: NewWaiver) -> Response {
  database.write(request, caller, (state, tx) => {
    _ = access.permit(state, tx, draft, :preside)
    shortfall = state.shortfall_of(draft, new.feature)
      else fail error.conflict("That feature has no shortfall.", code: "no_shortfall")
    if not state.pending_waivers(draft, new.feature).is_empty() {
      fail error.conflict("That feature has a pending waiver.", code: "already_pending")
    }

    id = tx.new_id()
    waiver = Waiver { shortfall: Frozen.of(shortfall), request: access.sign(tx, new.text) }
    state.waivers.insert((draft, id), waiver)
    Created(view_of(id, waiver)).respond()
  })
}

data WaiverPage is Json { waivers: List<WaiverView>, next: Text? }

fn list(_: Anyone, request: Request, draft: Str, wanted: Paging) -> WaiverPage {
  database.read(request, state => {
    _ = error.found(state.drafts.get(draft))
    rows = state.waivers.all().under(draft)
    page = rows.page(wanted.from, wanted.limit, ((_, id), waiver) => summary_of(id, waiver))
    WaiverPage { waivers: page.items, next: page.next }
  })
}

fn show(_: Anyone, request: Request, draft: Str, id: Str) -> WaiverView {
  database.read(request, state => view_of(id, error.found(state.waivers.get((draft, id)))))
}

data NewRuling is Json { verdict: Verdict, text: Prose }

fn rule(caller: Staff<Text>, request: Request, draft: Str, id: Str, new: NewRuling) -> Response {
  database.write(request, caller, (state, tx) => {
    // The stored verdict is the one that the director sent.
    claim if succeeds {
      state.waivers.row((draft, id))?.ruling?.verdict == new.verdict
    }

    // A refusal changes nothing else.
    claim if succeeds and new.verdict is :refused {
      identical(state, State { ..old state, waivers: state.waivers })
        and state.waivers.differs_only_at(old state.waivers, (draft, id))
    }

    _ = access.permit(state, tx, draft, :rule)
    var waiver = error.found(state.waivers.get((draft, id)))
    if waiver.ruling is not none {
      fail error.conflict("It has a ruling.", code: "already_ruled")
    }

    if new.verdict is :granted { waive(edit state, draft, waiver.shortfall.value) }
    waiver.ruling = Ruling { verdict: new.verdict, reason: access.sign(tx, new.text) }
    state.waivers.put((draft, id), waiver)
    http.json_of(200, view_of(id, waiver))
  })
}

fn waive(edit state: State, draft: Str, asked: Shortfall) {
  if state.shortfall_of(draft, asked.feature) != asked {
    fail error.conflict("The shortfall has changed since the chair asked.", code: "stale_waiver")
  }

  owed = state.commitments.get((draft, asked.feature)) else panic("a shortfall has a commitment")
  state.commitments.put((draft, asked.feature), owed.without(asked))
}

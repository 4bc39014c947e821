// The routes for asking a director to waive a shortfall.
import error
import json { Json }
import server/http { Anyone, Created, Reply, Request, Response, SignedIn }
import server/verbs { Verbs }
import /src/access
import /src/outline { TestName }
import /src/state { database }
import /src/waiving { Ruling, Status, Waiver }
import /src/words { Prose, Slug, Statement }
import ./paging { Paging }

pub fn add_routes(edit router: http.Router<Text>) {
  router.write("POST /drafts/:draft/waivers", ask)
  router.read("GET /drafts/:draft/waivers", list)
  router.read("GET /drafts/:draft/waivers/:id", show)
}

// The tests can be many, so they're left out of a list of waivers.
data WaiverView is Json {
  id: Text,
  feature: Text,
  dropped: Bool,
  missing_tests: List<TestName>? = none,
  status: Status,
  request: Statement,
  ruling: Ruling?,
}

fn summary_of(id: Str, waiver: Waiver) -> WaiverView {
  WaiverView {
    id,
    feature: waiver.shortfall.feature,
    dropped: waiver.shortfall.dropped,
    status: waiver.status(),
    request: waiver.request,
    ruling: waiver.ruling,
  }
}

fn view_of(id: Str, waiver: Waiver) -> WaiverView {
  WaiverView { ..summary_of(id, waiver), missing_tests: waiver.shortfall.missing_tests }
}

data NewWaiver is Json { feature: Slug, text: Prose }

fn ask(caller: SignedIn<Text>, request: Request, draft: Str, new: NewWaiver) -> Response {
  database.write(request, caller, (state, tx) => {
    _ = access.permit(state, tx, draft, :preside)
    shortfall = state.shortfall_of(draft, new.feature)
      else fail error.conflict("That feature has no shortfall.", code: "no_shortfall")
    if not state.pending_waivers(draft, new.feature).is_empty() {
      fail error.conflict("That feature has a pending waiver.", code: "already_pending")
    }

    id = tx.new_id()
    waiver = Waiver { shortfall: Frozen.of(shortfall), request: access.sign(tx, new.text) }
    state.waivers.insert((draft, id), waiver)
    Created(view_of(id, waiver)).respond()
  })
}

data WaiverPage is Json { waivers: List<WaiverView>, next: Text? }

fn list(_: Anyone, request: Request, draft: Str, wanted: Paging) -> WaiverPage {
  database.read(request, state => {
    _ = error.found(state.drafts.get(draft))
    rows = state.waivers.all().under(draft)
    page = rows.page(wanted.from, wanted.limit, ((_, id), waiver) => summary_of(id, waiver))
    WaiverPage { waivers: page.items, next: page.next }
  })
}

fn show(_: Anyone, request: Request, draft: Str, id: Str) -> WaiverView {
  database.read(request, state => view_of(id, error.found(state.waivers.get((draft, id)))))
}

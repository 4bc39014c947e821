// The routes for a draft as a whole.
import error
import json { Json }
import server/http { Anyone, Created, Reply, Request, Response, SignedIn, Staff }
import server/verbs { Verbs }
import /src/access
import /src/lifecycle { Draft, Event, ReviewReason }
import /src/state { database }
import /src/words { Person, Slug, Title }
import ./paging { Paging }

pub fn add_routes(edit router: http.Router<Text>) {
  router.write("POST /drafts", charter)
  router.read("GET /drafts", list)
  router.read("GET /drafts/:draft", show)
  router.write("POST /drafts/:draft/reopen", reopen)

  // Committing the largest draft to its features takes about as long as the default allows.
  router.with(http.Options { cpu: 5s }, group => {
    group.write("POST /drafts/:draft/call-for-implementations", call_for_implementations)
  })
}

data DraftView is Json {
  id: Text,
  title: Text,
  chartered_by: Person,
  stage: Text,
  review_reason: ReviewReason?,
  report: Text?,
}

fn view_of(id: Str, draft: Draft) -> DraftView {
  DraftView {
    id,
    title: draft.title,
    chartered_by: draft.chartered_by,
    stage: lifecycle.stage_name(draft.stage),
    review_reason: if draft.stage is :review(reason) { reason } else { none },
    report: if draft.stage is :requested(report) | :advanced(report) { report } else { none },
  }
}

data NewDraft is Json { id: Slug, title: Title }

fn charter(caller: Staff<Text>, request: Request, new: NewDraft) -> Response {
  database.write(request, caller, (state, tx) => {
    access.permit_charter(tx)
    if state.drafts.has(new.id) { fail error.conflict("A draft has that id.", code: "taken") }
    draft = Draft { title: new.title, chartered_by: access.author(tx), stage: :review(:new_draft) }
    state.drafts.insert(new.id, draft)
    Created(view_of(new.id, draft)).respond()
  })
}

fn show(_: Anyone, request: Request, draft: Str) -> DraftView {
  database.read(request, state => view_of(draft, error.found(state.drafts.get(draft))))
}

data DraftPage is Json { drafts: List<DraftView>, next: Text? }

fn list(_: Anyone, request: Request, wanted: Paging) -> DraftPage {
  database.read(request, state => {
    page = state.drafts.all().page(wanted.from, wanted.limit, (id, draft) => view_of(id, draft))
    DraftPage { drafts: page.items, next: page.next }
  })
}

fn call_for_implementations(caller: SignedIn<Text>, request: Request, draft: Str) -> Response {
  change_stage(caller, request, draft, :call_for_implementations)
}

fn reopen(caller: SignedIn<Text>, request: Request, draft: Str) -> Response {
  change_stage(caller, request, draft, :reopen)
}

fn change_stage(caller: SignedIn<Text>, request: Request, id: Str, event: Event) -> Response {
  require event is :call_for_implementations | :reopen

  database.write(request, caller, (state, tx) => {
    draft = access.permit(state, tx, id, :preside).after(event)
    if event is :call_for_implementations {
      state.commit_to_features(id)
      state.check_commitment_count(id)
    }

    state.drafts.put(id, draft)
    http.json_of(200, view_of(id, draft))
  })
}

// The routes for objecting, answering and ruling.
import error
import json { Json }
import server/http { Anyone, Created, Reply, Request, Response, SignedIn, Staff }
import server/rate
import server/verbs { Verbs }
import /src/access
import /src/dissent { Objection, Ruling, Status, Verdict }
import /src/state { database }
import /src/words { Prose, Statement }
import ./paging { Paging }

pub fn add_routes(edit router: http.Router<Text>) {
  router.read("GET /drafts/:draft/objections", list)
  router.write("POST /drafts/:draft/objections", object)
  router.write("POST /drafts/:draft/objections/:id/answer", answer)
  router.write("POST /drafts/:draft/objections/:id/ruling", rule)
}

// There's no limit for a whole draft, since whoever reached it would silence everyone else.
const max_objections_per_person = 50

// Anyone may make accounts, so each address has a limit for each draft too.
const per_address = rate.Rate { name: "objections", n: 200, per: 24h, burst: 200 }

data ObjectionView is Json {
  id: Text,
  status: Status,
  complaint: Statement,
  answer: Statement?,
  ruling: Ruling?,
}

fn view_of(id: Str, objection: Objection) -> ObjectionView {
  ObjectionView {
    id,
    status: objection.status(),
    complaint: objection.complaint,
    answer: objection.answer,
    ruling: objection.ruling,
  }
}

data Filter is http.Query { status: Status? }
data ObjectionPage is Json { objections: List<ObjectionView>, next: Text? }

fn list(_: Anyone, request: Request, draft: Str, wanted: Paging, filter: Filter) -> ObjectionPage {
  database.read(request, state => {
    _ = error.found(state.drafts.get(draft))
    rows = match filter.status {
      some(status) => state.objections.all_with_key(it => it.status, (draft, status.name))
      none => state.objections.all_with_key(it => it.draft, draft)
    }

    page = rows.page(wanted.from, wanted.limit, ((_, id), objection) => view_of(id, objection))
    ObjectionPage { objections: page.items, next: page.next }
  })
}

data Words is Json { text: Prose }

// Only an objection that's saved uses up the address's allowance. So someone who crowds out their
// neighbors leaves objections that hold up the draft in their place.
fn object(caller: SignedIn<Text>, request: Request, draft: Str, sent: Words) -> Response {
  if not database.state().drafts.has(draft) { fail error.not_found() }  // Don't track made-up ones.
  key = "{request.source()} {draft}"
  receipt = rate.try_charge(per_address, key, 1) else fail rate.over_limit_error(per_address, key)
  response = save_objection(caller, request, draft, sent) catch e {
    rate.refund(per_address, take receipt)
    fail e
  }

  if response.is_repeat {
    rate.refund(per_address, take receipt)
  } else {
    rate.commit(take receipt)
  }

  response
}

fn save_objection(caller: SignedIn<Text>, request: Request, draft: Str, sent: Words) -> Response {
  database.write(request, caller, (state, tx) => {
    _ = access.permit(state, tx, draft, :object)
    if state.objections.count_by(it => it.author, (draft, tx.user_id))
        >= max_objections_per_person {
      fail error.conflict(
        "You may object to a draft at most {max_objections_per_person} times.",
        code: "too_many_objections",
      )
    }

    id = tx.new_id()
    objection = Objection { complaint: access.sign(tx, sent.text), answer: none, ruling: none }
    state.objections.insert((draft, id), objection)
    Created(view_of(id, objection)).respond()
  })
}

fn answer(caller: SignedIn<Text>, request: Request, draft: Str, id: Str, sent: Words) -> Response {
  database.write(request, caller, (state, tx) => {
    _ = access.permit(state, tx, draft, :preside)
    var objection = error.found(state.objections.get((draft, id)))
    if objection.answer is not none {
      fail error.conflict("It has been answered.", code: "already_answered")
    }

    objection.answer = access.sign(tx, sent.text)
    state.objections.put((draft, id), objection)
    http.json_of(200, view_of(id, objection))
  })
}

data NewRuling is Json { verdict: Verdict, text: Prose }

fn rule(caller: Staff<Text>, request: Request, draft: Str, id: Str, new: NewRuling) -> Response {
  database.write(request, caller, (state, tx) => {
    // The stored verdict is the one that the director sent.
    claim if succeeds {
      state.objections.row((draft, id))?.ruling?.verdict == new.verdict
    }

    current = access.permit(state, tx, draft, :rule)
    var objection = error.found(state.objections.get((draft, id)))
    match objection.status() {
      :unanswered => fail error.conflict("A chair has to answer it first.", code: "unanswered")
      :sustained | :overruled => fail error.conflict("It has a ruling.", code: "already_ruled")
      :answered => {}
    }

    objection.ruling = Ruling { verdict: new.verdict, reason: access.sign(tx, new.text) }
    state.objections.put((draft, id), objection)
    if new.verdict is :sustained { state.drafts.put(draft, current.after(:sustain_objection)) }
    http.json_of(200, view_of(id, objection))
  })
}

// The routes for a product's test results.
import error
import json { Json }
import server/http { Anyone, Request, Response, SignedIn }
import server/verbs { Verbs }
import /src/access
import /src/state { database, State }
import /src/testing { is_as_filed, Outcomes, Run }
import /src/words { Title }

pub fn add_routes(edit router: http.Router<Text>) {
  router.read("GET /drafts/:draft/products/:id/results", show)
  router.write("DELETE /drafts/:draft/products/:id/results", withdraw)
  router.with(http.Options { max_body: 5 << 20 }, group => {
    group.write("PUT /drafts/:draft/products/:id/results", file)
  })
}

data RunView is Json { version: Text, filed_at: Moment, outcomes: Map<Text, Outcomes> }

fn show(_: Anyone, request: Request, draft: Str, id: Str) -> RunView {
  database.read(request, state => {
    run = error.found(state.runs.get((draft, id)))
    RunView { version: run.version, filed_at: run.filed_at, outcomes: run.outcomes }
  })
}

data NewRun is Json { version: Title, outcomes: Outcomes }

// `ignored` counts the tests that no feature is mapped to.
data Receipt is Json { recorded: Int, ignored: Int }

fn file(caller: SignedIn<Text>, request: Request, draft: Str, id: Str, new: NewRun) -> Response {
  database.write(request, caller, (state, tx) => {
    // The product's stored run is the one that was sent. So a test that failed, was skipped or was
    // left out never counts as passed.
    claim if succeeds {
      state.runs.row((draft, id)) is some(run)
        and run.version == new.version
        and every feature: Text {
          is_as_filed(run.outcomes, feature, state.features.row((draft, feature)), new.outcomes)
        }
    }

    claim if succeeds { state.runs.differs_only_at(old state.runs, (draft, id)) }

    product = error.found(state.products.get((draft, id)))
    _ = access.permit(state, tx, draft, :vouch(product.implementer.id))
    filed = Run.new(new.version, tx.now, state.outline_of(draft), new.outcomes)
    recorded = Set.of(filed.outcomes.values().flat_map(tests => tests.keys())).size
    state.runs.put((draft, id), Frozen.of(filed))
    http.json_of(200, Receipt { recorded, ignored: new.outcomes.size - recorded })
  })
}

// The draft hasn't advanced, and has results for a product that the account registered.
spec fn has_own_results(state: State, account: Text, draft: Str, id: Str) -> Bool {
  state.drafts.row(draft) is some(current)
    and current.stage is not :advanced(_)
    and state.products.row((draft, id))?.implementer.id == account
    and state.runs.row((draft, id)) is not none
}

fn withdraw(caller: SignedIn<Text>, request: Request, draft: Str, id: Str) -> Response {
  database.write(request, caller, (state, tx) => {
    // Whatever anyone else has done, an implementer can take back their own results.
    claim if has_own_results(old state, old tx.user_id, draft, id) { succeeds }
    claim if succeeds {
      state.runs.row((draft, id)) is none
        and state.runs.differs_only_at(old state.runs, (draft, id))
    }

    product = error.found(state.products.get((draft, id)))
    _ = access.permit(state, tx, draft, :withdraw_results(product.implementer.id))
    if not state.runs.has((draft, id)) { fail error.not_found() }
    state.runs.remove((draft, id))
    http.empty(204)
  })
}

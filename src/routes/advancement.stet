// The routes for a draft's evidence.
import error
import server/http { Anyone, Request }
import server/verbs { Verbs }
import /src/assessment { Evidence }
import /src/state { database }

pub fn add_routes(edit router: http.Router<Text>) {
  router.read("GET /drafts/:draft/evidence", show_evidence)
}

fn show_evidence(_: Anyone, request: Request, draft: Str) -> Evidence {
  database.read(request, state => {
    _ = error.found(state.drafts.get(draft))
    state.evidence_for(draft)
  })
}

// The route for removing a product.
import error
import json
import server/http { Request, Response, SignedIn }
import server/verbs { Verbs }
import /src/access
import /src/state { database, removal_builds_nothing, State }

pub fn add_routes(edit router: http.Router<Text>) {
  router.with_errors(with_ids_in_message, group => {
    group.write("DELETE /drafts/:draft/products/:id", remove)
  })
}

// The draft hasn't advanced, and the account is a chair or registered the product. The product has
// no disclosure or strike, and none of the draft's products names it.
spec fn may_remove(state: State, account: Text, draft: Str, id: Str) -> Bool {
  state.drafts.row(draft) is some(current)
    and current.stage is not :advanced(_)
    and state.products.row((draft, id)) is some(product)
    and (state.holds(draft, account, :chair) or product.implementer.id == account)
    and product.has_never_disclosed()
    and every other: Text {
      state.products.row((draft, other))?.shared_code.has(id) != true
    }
}

fn remove(caller: SignedIn<Text>, request: Request, draft: Str, id: Str) -> Response {
  database.write(request, caller, (state, tx) => {
    claim if may_remove(old state, old tx.user_id, draft, id) { succeeds }

    // The product and its run leave, and nothing else changes.
    claim if succeeds {
      state.products.row((draft, id)) is none
        and state.runs.row((draft, id)) is none
        and state.products.differs_only_at(old state.products, (draft, id))
        and state.runs.differs_only_at(old state.runs, (draft, id))
        and identical(state, State { ..old state, products: state.products, runs: state.runs })
    }

    // Nobody gets a draft through by removing what shows that two products are one.
    claim if succeeds and state.is_built(draft) { (old state).is_built(draft) }

    product = error.found(state.products.get((draft, id)))
    _ = access.permit(state, tx, draft, :remove_product(product.implementer.id))

    // Its disclosures may be all that links two products, and its strikes are recorded for good.
    // One that has never had either has no unconfirmed features to remove.
    if not product.has_never_disclosed() {
      fail error.conflict(
        "A product with a disclosure, even a struck one, stays on record. Its results can be withdrawn.",
        code: "has_disclosures",
      )
    }

    namers = state.products_naming(draft, id)
    if not namers.is_empty() { fail is_named(namers.map(key => key.1)) }
    state.products.remove((draft, id))
    state.runs.remove((draft, id))
    proof removal_builds_nothing(old state, state, draft, id)
    http.empty(204)
  })
}

fn is_named(namers: [Text]) -> error.Error {
  error.with_sentence(
    error.conflict(code: "is_named"),
    `It's named as a codebase by {products}, so it stays. Its results can be withdrawn, and a replacement should disclose it.`,
    [("products", namers.join(", "))],
  )
}

// `http.coded_errors` only sends an error's own message, which can't hold an id.
fn with_ids_in_message(_: Request, failure: error.Error) -> Response {
  (sentence, values) = failure.sentence() else fail failure
  var message = sentence
  for (name, value) in values { message = message.replace("\{{name}}", value) }
  body = json.object().put("error", failure.client_code()).put("message", message)
  http.json(failure.status, body.finish())
}

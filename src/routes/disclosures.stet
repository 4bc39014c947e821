// The routes for disclosing a product's shared code, confirming that, and striking a disclosure.
import error
import json { Json }
import server/http { Request, Response, SignedIn, Staff }
import server/verbs { Verbs }
import /src/access
import /src/disclosing { add_disclosure, check_codebases, check_listed, Disclosure }
import /src/outline { unknown_feature }
import /src/sharing { Strike }
import /src/state { database, State }
import ./product_view { view_of }

pub fn add_routes(edit router: http.Router<Text>) {
  router.write("POST /drafts/:draft/products/:id/shared-code", disclose)
  router.with(http.Options { max_body: 1 << 20 }, group => {
    group.write("POST /drafts/:draft/products/:id/confirm", confirm)
  })

  router.write("DELETE /drafts/:draft/products/:id/shared-code/:codebase", strike)
}

// The draft hasn't advanced, and the account is a chair or the product's own seated implementer.
spec fn speaks_for(state: State, account: Text, draft: Str, id: Str) -> Bool {
  state.drafts.row(draft) is some(current)
    and current.stage is not :advanced(_)
    and state.products.row((draft, id)) is some(product)
    and (state.holds(draft, account, :chair)
      or (state.holds(draft, account, :implementer) and product.implementer.id == account))
}

fn disclose(
  caller: SignedIn<Text>,
  request: Request,
  draft: Str,
  id: Str,
  disclosure: Disclosure,
) -> Response {
  database.write(request, caller, (state, tx) => {
    // The stored product gains just the disclosure that was sent.
    claim if succeeds {
      (old state).products.row((draft, id)) is some(was)
        and state.products.row((draft, id)) is some(now)
        and every code: Text {
          every feature: Text {
            now.uses_code(code, feature)
              == (was.uses_code(code, feature) or disclosure.covers(code, feature))
          }
        }
    }

    // Whatever has been disclosed before, it's always possible to say that two products are one.
    claim if speaks_for(old state, old tx.user_id, draft, id)
        and (old state).products.row((draft, disclosure.codebase)) is not none
        and disclosure.features is none {
      succeeds
    }

    var product = error.found(state.products.get((draft, id)))
    _ = access.permit(state, tx, draft, :disclose(product.implementer.id))
    add_disclosure(edit product, state.known_features(draft), disclosure, access.author(tx))
    if not state.products.has((draft, disclosure.codebase)) {
      check_codebases(state, draft, product)
    }

    if disclosure.features is not none { check_listed(product) }
    state.products.put((draft, id), product)
    http.json_of(200, view_of(state, draft, id, product))
  })
}

// It may name every id that the draft has used, which is more than `FeatureIds` holds.
data Confirmation is Json { features: List<Text> }

fn confirm(
  caller: SignedIn<Text>,
  request: Request,
  draft: Str,
  id: Str,
  sent: Confirmation,
) -> Response {
  database.write(request, caller, (state, tx) => {
    // Just the named features leave the product's list, and no disclosure is taken back.
    claim if succeeds {
      identical(state.products, (old state).products) and every key: (Text, Text, Text) {
        (state.unconfirmed.row(key) is none)
          == ((old state).unconfirmed.row(key) is none
            or (key.0 == draft and key.1 == id and sent.features.has(key.2)))
      }
    }

    product = error.found(state.products.get((draft, id)))
    _ = access.permit(state, tx, draft, :vouch(product.implementer.id))
    error.check(not sent.features.is_empty(), "Name a feature to confirm.")
    known = state.known_features(draft)
    if not sent.features.all(feature => known.has(feature)) { fail unknown_feature() }
    for feature in sent.features { state.unconfirmed.remove((draft, id, feature)) }
    http.json_of(200, view_of(state, draft, id, product))
  })
}

fn strike(caller: Staff<Text>, request: Request, draft: Str, id: Str, codebase: Str) -> Response {
  database.write(request, caller, (state, tx) => {
    _ = access.permit(state, tx, draft, :rule)
    var product = error.found(state.products.get((draft, id)))
    _ = error.found(product.shared_code.swap_remove(codebase))
    product.struck.push(Strike { codebase, struck_by: access.author(tx), struck_at: tx.now })
    state.products.put((draft, id), product)
    http.empty(204)
  })
}

// The routes for a draft's products, and for what they disclose.
import error
import json { Json }
import server/http { Anyone, Created, Reply, Request, Response, SignedIn, Staff }
import server/verbs { Verbs }
import /src/access
import /src/outline { FeatureIds }
import /src/sharing {
  max_codebases, max_listed, max_products, max_products_per_implementer, Product, Scope, Strike,
}
import /src/state { database, removal_builds_nothing, State }
import /src/words { Person, Slug, Title }
import ./features { unknown_feature }

pub fn add_routes(edit router: http.Router<Text>) {
  router.read("GET /drafts/:draft/products", list)
  router.with(http.Options { max_body: 1 << 20 }, group => {
    group.write("POST /drafts/:draft/products", register)
    group.write("POST /drafts/:draft/products/:id/confirm", confirm)
  })

  router.with_errors(with_ids_in_message, group => {
    group.write("DELETE /drafts/:draft/products/:id", remove)
  })

  router.write("POST /drafts/:draft/products/:id/shared-code", disclose)
  router.write("DELETE /drafts/:draft/products/:id/shared-code/:codebase", strike)
}

data ProductView is Json {
  id: Text,
  title: Text,
  implementer: Person,
  shared_code: Map<Text, Scope>,
  unconfirmed: Set<Text>,
  struck: List<Strike>,
}

fn view_of(state: State, draft: Str, id: Str, product: Product) -> ProductView {
  Product { title, implementer, shared_code, struck } = product
  unconfirmed = state.unconfirmed_for(draft, id)
  ProductView { id, title, implementer, shared_code, unconfirmed, struck }
}

data ProductList is Json { products: List<ProductView> }

fn list(_: Anyone, request: Request, draft: Str) -> ProductList {
  database.read(request, state => {
    _ = error.found(state.drafts.get(draft))
    rows = state.products.all().under(draft)
    ProductList { products: rows.map(row => view_of(state, draft, row.key().1, row.value())) }
  })
}

// A disclosure that leaves out `features` covers them all.
data Disclosure is Json { codebase: Slug, features: FeatureIds? }

spec fn Disclosure.covers(self, codebase: Text, feature: Text) -> Bool {
  @codebase == codebase and match @features {
    some(ids) => any id in ids { id == feature }
    none => true
  }
}

// A disclosure may name a dropped feature, since its results count again if it's restored.
fn known_features(state: State, draft: Str) -> Set<Text> {
  keys = state.features.all().under(draft).keys() + state.dropped.all().under(draft).keys()
  Set.of(keys.map(((_, id)) => id))
}

fn add_disclosure(edit product: Product, known: Set<Text>, disclosure: Disclosure, author: Person) {
  claim if succeeds {
    every code: Text {
      every feature: Text {
        product.uses_code(code, feature)
          == ((old product).uses_code(code, feature) or disclosure.covers(code, feature))
      }
    }
  }

  claim if succeeds {
    sharing.keeps_disclosures(old product, product)
      and product.implementer == old product.implementer
      and product.struck == old product.struck
      and every code, now in product.shared_code {
        sharing.has_true_names((old product).shared_code.get(code), now, author.id)
      }
  }

  claim if disclosure.features is none { succeeds }

  ids = disclosure.features else return product.disclose(disclosure.codebase, none, author)
  error.check(not ids.is_empty(), "Name a feature, or leave out the list to cover them all.")
  if not ids.all(id => known.has(id)) { fail unknown_feature() }
  var features = Set<Text>()
  for id in ids { features.add(id) }
  product.disclose(disclosure.codebase, features, author)
}

// The draft's own products take no room, so that there's always a way to link two of them.
fn check_codebases(state: State, draft: Str, product: Product) {
  outside = product.shared_code.count((codebase, _) => not state.products.has((draft, codebase)))
  if outside > max_codebases {
    fail error.conflict(
      "A product names at most {max_codebases} codebases, besides the draft's products.",
      code: "too_many_codebases",
    )
  }
}

fn check_listed(product: Product) {
  if product.listed_count() > max_listed {
    fail error.conflict(
      "A product's disclosures list at most {max_listed} features. Leave out the list to cover them all.",
      code: "too_many_listed",
    )
  }
}

// `shared_code` has no default, so that nobody claims independence by forgetting it.
data NewProduct is Json { id: Slug, title: Title, shared_code: List<Disclosure> }

fn NewProduct.to_product(self, known: Set<Text>, author: Person) -> Product {
  claim if succeeds {
    every code: Text {
      every feature: Text {
        result.uses_code(code, feature) == any sent in @shared_code { sent.covers(code, feature) }
      }
    }
  }

  claim if succeeds {
    result.implementer == author
      and result.struck.is_empty()
      and every _, scope in result.shared_code { sharing.has_true_names(none, scope, author.id) }
  }

  var product = Product { title: @title, implementer: author, shared_code: Map() }
  for disclosure in @shared_code { add_disclosure(edit product, known, disclosure, author) }

  product
}

fn register(caller: SignedIn<Text>, request: Request, draft: Str, new: NewProduct) -> Response {
  database.write(request, caller, (state, tx) => {
    // The product is stored with just the disclosures that were sent.
    claim if succeeds {
      state.products.row((draft, new.id)) is some(stored) and every code: Text {
        every feature: Text {
          stored.uses_code(code, feature)
            == any sent in new.shared_code { sent.covers(code, feature) }
        }
      }
    }

    _ = access.permit(state, tx, draft, :register_product)
    if state.products.has((draft, new.id)) {
      fail error.conflict("A product has that id.", code: "taken")
    }

    check_room(state.products.all().under(draft).values(), tx.user_id)
    product = new.to_product(known_features(state, draft), access.author(tx))
    check_codebases(state, draft, product)
    check_listed(product)
    state.products.insert((draft, new.id), product)
    Created(view_of(state, draft, new.id, product)).respond()
  })
}

fn check_room(registered: [Product], account: Str) {
  own_count = registered.count(product => product.implementer.id == account)
  if registered.size >= max_products or own_count >= max_products_per_implementer {
    fail error.conflict(
      "A draft has at most {max_products} products, and {max_products_per_implementer} from one implementer.",
      code: "too_many_products",
    )
  }
}

// The draft hasn't advanced, and the account is a chair or registered the product. The product has
// no disclosure or strike, and none of the draft's products names it.
spec fn may_remove(state: State, account: Text, draft: Str, id: Str) -> Bool {
  state.drafts.row(draft) is some(current)
    and current.stage is not :advanced(_)
    and state.products.row((draft, id)) is some(product)
    and (state.holds(draft, account, :chair) or product.implementer.id == account)
    and product.has_never_disclosed()
    and every other: Text {
      state.products.row((draft, other))?.shared_code.has(id) != true
    }
}

fn remove(caller: SignedIn<Text>, request: Request, draft: Str, id: Str) -> Response {
  database.write(request, caller, (state, tx) => {
    claim if may_remove(old state, old tx.user_id, draft, id) { succeeds }

    // The product and its run leave, and nothing else changes.
    claim if succeeds {
      state.products.row((draft, id)) is none
        and state.runs.row((draft, id)) is none
        and state.products.differs_only_at(old state.products, (draft, id))
        and state.runs.differs_only_at(old state.runs, (draft, id))
        and identical(state, State { ..old state, products: state.products, runs: state.runs })
    }

    // Nobody gets a draft through by removing what shows that two products are one.
    claim if succeeds and state.is_built(draft) { (old state).is_built(draft) }

    product = error.found(state.products.get((draft, id)))
    _ = access.permit(state, tx, draft, :remove_product(product.implementer.id))

    // Its disclosures may be all that links two products, and its strikes are recorded for good.
    // One that has never had either has no unconfirmed features to remove.
    if not product.has_never_disclosed() {
      fail error.conflict(
        "A product with a disclosure, even a struck one, stays on record. Its results can be withdrawn.",
        code: "has_disclosures",
      )
    }

    namers = state.products_naming(draft, id)
    if not namers.is_empty() { fail is_named(namers.map(key => key.1)) }
    state.products.remove((draft, id))
    state.runs.remove((draft, id))
    proof removal_builds_nothing(old state, state, draft, id)
    http.empty(204)
  })
}

fn is_named(namers: [Text]) -> error.Error {
  error.with_sentence(
    error.conflict(code: "is_named"),
    `It's named as a codebase by {products}, so it stays. Its results can be withdrawn, and a replacement should disclose it.`,
    [("products", namers.join(", "))],
  )
}

// `http.coded_errors` only sends an error's own message, which can't hold an id.
fn with_ids_in_message(_: Request, failure: error.Error) -> Response {
  (sentence, values) = failure.sentence() else fail failure
  var message = sentence
  for (name, value) in values { message = message.replace("\{{name}}", value) }
  body = json.object().put("error", failure.client_code()).put("message", message)
  http.json(failure.status, body.finish())
}

// The draft hasn't advanced, and the account is a chair or the product's own seated implementer.
spec fn speaks_for(state: State, account: Text, draft: Str, id: Str) -> Bool {
  state.drafts.row(draft) is some(current)
    and current.stage is not :advanced(_)
    and state.products.row((draft, id)) is some(product)
    and (state.holds(draft, account, :chair)
      or (state.holds(draft, account, :implementer) and product.implementer.id == account))
}

fn disclose(
  caller: SignedIn<Text>,
  request: Request,
  draft: Str,
  id: Str,
  disclosure: Disclosure,
) -> Response {
  database.write(request, caller, (state, tx) => {
    // The stored product gains just the disclosure that was sent.
    claim if succeeds {
      (old state).products.row((draft, id)) is some(was)
        and state.products.row((draft, id)) is some(now)
        and every code: Text {
          every feature: Text {
            now.uses_code(code, feature)
              == (was.uses_code(code, feature) or disclosure.covers(code, feature))
          }
        }
    }

    // Whatever has been disclosed before, it's always possible to say that two products are one.
    claim if speaks_for(old state, old tx.user_id, draft, id)
        and (old state).products.row((draft, disclosure.codebase)) is not none
        and disclosure.features is none {
      succeeds
    }

    var product = error.found(state.products.get((draft, id)))
    _ = access.permit(state, tx, draft, :disclose(product.implementer.id))
    add_disclosure(edit product, known_features(state, draft), disclosure, access.author(tx))
    if not state.products.has((draft, disclosure.codebase)) {
      check_codebases(state, draft, product)
    }

    if disclosure.features is not none { check_listed(product) }
    state.products.put((draft, id), product)
    http.json_of(200, view_of(state, draft, id, product))
  })
}

// It may name every id that the draft has used, which is more than `FeatureIds` holds.
data Confirmation is Json { features: List<Text> }

fn confirm(
  caller: SignedIn<Text>,
  request: Request,
  draft: Str,
  id: Str,
  sent: Confirmation,
) -> Response {
  database.write(request, caller, (state, tx) => {
    // Just the named features leave the product's list, and no disclosure is taken back.
    claim if succeeds {
      identical(state.products, (old state).products) and every key: (Text, Text, Text) {
        (state.unconfirmed.row(key) is none)
          == ((old state).unconfirmed.row(key) is none
            or (key.0 == draft and key.1 == id and sent.features.has(key.2)))
      }
    }

    product = error.found(state.products.get((draft, id)))
    _ = access.permit(state, tx, draft, :vouch(product.implementer.id))
    error.check(not sent.features.is_empty(), "Name a feature to confirm.")
    known = known_features(state, draft)
    if not sent.features.all(feature => known.has(feature)) { fail unknown_feature() }
    for feature in sent.features { state.unconfirmed.remove((draft, id, feature)) }
    http.json_of(200, view_of(state, draft, id, product))
  })
}

fn strike(caller: Staff<Text>, request: Request, draft: Str, id: Str, codebase: Str) -> Response {
  database.write(request, caller, (state, tx) => {
    _ = access.permit(state, tx, draft, :rule)
    var product = error.found(state.products.get((draft, id)))
    _ = error.found(product.shared_code.swap_remove(codebase))
    product.struck.push(Strike { codebase, struck_by: access.author(tx), struck_at: tx.now })
    state.products.put((draft, id), product)
    http.empty(204)
  })
}

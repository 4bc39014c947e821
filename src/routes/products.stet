// The routes for listing a draft's products and registering one.
import error
import json { Json }
import server/http { Anyone, Created, Reply, Request, Response, SignedIn }
import server/verbs { Verbs }
import /src/access
import /src/disclosing { add_disclosure, check_codebases, check_listed, Disclosure }
import /src/sharing { max_products, max_products_per_implementer, Product }
import /src/state { database }
import /src/words { Person, Slug, Title }
import ./product_view { ProductView, view_of }

pub fn add_routes(edit router: http.Router<Text>) {
  router.read("GET /drafts/:draft/products", list)
  router.with(http.Options { max_body: 1 << 20 }, group => {
    group.write("POST /drafts/:draft/products", register)
  })
}

data ProductList is Json { products: List<ProductView> }

fn list(_: Anyone, request: Request, draft: Str) -> ProductList {
  database.read(request, state => {
    _ = error.found(state.drafts.get(draft))
    rows = state.products.all().under(draft)
    ProductList { products: rows.map(row => view_of(state, draft, row.key().1, row.value())) }
  })
}

// `shared_code` has no default, so that nobody claims independence by forgetting it.
data NewProduct is Json { id: Slug, title: Title, shared_code: List<Disclosure> }

fn NewProduct.to_product(self, known: Set<Text>, author: Person) -> Product {
  claim if succeeds {
    every code: Text {
      every feature: Text {
        result.uses_code(code, feature) == any sent in @shared_code { sent.covers(code, feature) }
      }
    }
  }

  claim if succeeds {
    result.implementer == author
      and result.struck.is_empty()
      and every _, scope in result.shared_code { sharing.has_true_names(none, scope, author.id) }
  }

  var product = Product { title: @title, implementer: author, shared_code: Map() }
  for disclosure in @shared_code { add_disclosure(edit product, known, disclosure, author) }

  product
}

fn register(caller: SignedIn<Text>, request: Request, draft: Str, new: NewProduct) -> Response {
  database.write(request, caller, (state, tx) => {
    // The product is stored with just the disclosures that were sent.
    claim if succeeds {
      state.products.row((draft, new.id)) is some(stored) and every code: Text {
        every feature: Text {
          stored.uses_code(code, feature)
            == any sent in new.shared_code { sent.covers(code, feature) }
        }
      }
    }

    _ = access.permit(state, tx, draft, :register_product)
    if state.products.has((draft, new.id)) {
      fail error.conflict("A product has that id.", code: "taken")
    }

    check_room(state.products.all().under(draft).values(), tx.user_id)
    product = new.to_product(state.known_features(draft), access.author(tx))
    check_codebases(state, draft, product)
    check_listed(product)
    state.products.insert((draft, new.id), product)
    Created(view_of(state, draft, new.id, product)).respond()
  })
}

fn check_room(registered: [Product], account: Str) {
  own_count = registered.count(product => product.implementer.id == account)
  if registered.size >= max_products or own_count >= max_products_per_implementer {
    fail error.conflict(
      "A draft has at most {max_products} products, and {max_products_per_implementer} from one implementer.",
      code: "too_many_products",
    )
  }
}

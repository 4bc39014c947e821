// A disclosure as it's sent, with a new product or later, and the limits on a product's
// disclosures.
import error
import json { Json }
import ./outline { FeatureIds, unknown_feature }
import ./sharing { max_codebases, max_listed, Product }
import ./state { State }
import ./words { Person, Slug }

// A disclosure that leaves out `features` covers them all.
pub data Disclosure is Json { codebase: Slug, features: FeatureIds? }

pub spec fn Disclosure.covers(self, codebase: Text, feature: Text) -> Bool {
  @codebase == codebase and match @features {
    some(ids) => any id in ids { id == feature }
    none => true
  }
}

// `known` has the dropped features too. A disclosure may name one, since its results count again if
// it's restored.
pub fn add_disclosure(
  edit product: Product,
  known: Set<Text>,
  disclosure: Disclosure,
  author: Person,
) {
  claim if succeeds {
    every code: Text {
      every feature: Text {
        product.uses_code(code, feature)
          == ((old product).uses_code(code, feature) or disclosure.covers(code, feature))
      }
    }
  }

  claim if succeeds {
    sharing.keeps_disclosures(old product, product)
      and product.implementer == old product.implementer
      and product.struck == old product.struck
      and every code, now in product.shared_code {
        sharing.has_true_names((old product).shared_code.get(code), now, author.id)
      }
  }

  claim if disclosure.features is none { succeeds }

  ids = disclosure.features else return product.disclose(disclosure.codebase, none, author)
  error.check(not ids.is_empty(), "Name a feature, or leave out the list to cover them all.")
  if not ids.all(id => known.has(id)) { fail unknown_feature() }

  // A request has a `Set<Slug>`, which can't be passed for the `Set<Text>` that a product stores.
  var features = Set<Text>()
  for id in ids { features.add(id) }
  product.disclose(disclosure.codebase, features, author)
}

// The draft's own products take no room, so that there's always a way to link two of them.
pub fn check_codebases(state: State, draft: Str, product: Product) {
  outside = product.shared_code.count((codebase, _) => not state.products.has((draft, codebase)))
  if outside > max_codebases {
    fail error.conflict(
      "A product names at most {max_codebases} codebases, besides the draft's products.",
      code: "too_many_codebases",
    )
  }
}

pub fn check_listed(product: Product) {
  if product.listed_count() > max_listed {
    fail error.conflict(
      "A product's disclosures list at most {max_listed} features. Leave out the list to cover them all.",
      code: "too_many_listed",
    )
  }
}

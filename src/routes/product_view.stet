// How a reply shows a product.
import json { Json }
import /src/sharing { Product, Scope, Strike }
import /src/state { State }
import /src/words { Person }

pub data ProductView is Json {
  id: Text,
  title: Text,
  implementer: Person,
  shared_code: Map<Text, Scope>,
  unconfirmed: Set<Text>,
  struck: List<Strike>,
}

pub fn view_of(state: State, draft: Str, id: Str, product: Product) -> ProductView {
  Product { title, implementer, shared_code, struck } = product
  unconfirmed = state.unconfirmed_for(draft, id)
  ProductView { id, title, implementer, shared_code, unconfirmed, struck }
}

// Removes a product that has the largest run. Each of 29 others names it among the most disclosures
// that the limits allow, so a director has to strike those first.
import json
import web
import ./big_draft {
  codebase_count, disclosure, feature_count, full_run, long_id, new_product, product_count,
  seat_implementers, start_draft, tests_of,
}
import ./built { expect_conflict, send, signed_in, start, stop }

fn map_features(editor: web.Client) {
  for number in 0..feature_count {
    feature = json.object().put("title", "Feature").put("tests", tests_of(number)).finish()
    _ = send(editor, "PUT", "/drafts/big/features/{long_id(number)}", feature)
  }
}

// The first product has the id `long_id(0)`, which is also the first codebase that the others name.
fn register_products(implementers: [web.Client]) {
  disclosures = List.filled_by(codebase_count, at => disclosure(long_id(at), feature_count))
  _ = send(implementers[0], "POST", "/drafts/big/products", new_product(long_id(0), ""))
  for number in 1..product_count {
    product = new_product("p{number}", disclosures.join(","))
    _ = send(implementers[number % implementers.size], "POST", "/drafts/big/products", product)
  }
}

fn main() {
  server = start()
  (director, ann) = (signed_in("/login", "director"), signed_in("/join", "ann"))
  start_draft(director, "big")
  implementers = seat_implementers(ann, "big")
  map_features(ann)
  register_products(implementers)
  _ = send(implementers[0], "PUT", "/drafts/big/products/{long_id(0)}/results", full_run())

  path: Url = "/drafts/big/products/{long_id(0)}"
  expect_conflict(ann, "DELETE", path, "is_named")
  for number in 1..product_count {
    _ = send(director, "DELETE", "/drafts/big/products/p{number}/shared-code/{long_id(0)}")
  }

  started = Clock.monotonic()
  _ = send(ann, "DELETE", path)
  Console.print("The removal took {Clock.monotonic() - started}.")
  left = send(ann, "GET", "/drafts/big/products").json().at("products").items().count()
  if left != product_count - 1 { panic("{left} products are left") }

  stop(server)
}

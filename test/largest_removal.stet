// Removes a product that has the largest run. Each of 29 others names it among the most disclosures
// that the limits allow, so a director has to strike those first.
import json
import web
import ./built { send, signed_in, start, stop }

const feature_count = 500
const tests_per_feature = 40
const product_count = 30
const codebase_count = 20

fn long_id(number: Int) -> Text { number.zero_pad(64) }
fn test_name(number: Int) -> Text { number.zero_pad(200) }

fn map_features(editor: web.Client) {
  for number in 0..feature_count {
    tests = List.filled_by(tests_per_feature, at => test_name(number * tests_per_feature + at))
    feature = json.object().put("title", "Feature").put("tests", tests).finish()
    _ = send(editor, "PUT", "/drafts/big/features/{long_id(number)}", feature)
  }
}

// The first product has the id `long_id(0)`, which is also the first codebase that the others name.
fn register_products(implementers: [web.Client]) {
  all_features = List.filled_by(feature_count, long_id)
  disclosures = List.filled_by(
    codebase_count,
    at => json.object().put("codebase", long_id(at)).put("features", all_features).finish(),
  )
  for number in 0..product_count {
    (id, shared_code) = if number == 0 {
      (long_id(0), Text(""))
    } else {
      (Text("p{number}"), disclosures.join(","))
    }

    product = """
      \{"id":"{id}","title":"P","shared_code":[{shared_code}]}
      """
    _ = send(implementers[number % implementers.size], "POST", "/drafts/big/products", product)
  }
}

fn main() {
  server = start()
  (director, ann) = (signed_in("/login", "director"), signed_in("/join", "ann"))
  _ = send(director, "POST", "/drafts", `{"id":"big","title":"Big"}`)
  for role in ["chair", "editor"] { _ = send(director, "PUT", "/drafts/big/seats/{role}/ann") }
  var implementers = List<web.Client>()
  for name in ["bob", "cat", "dan"] {
    implementers.push(signed_in("/join", name))
    _ = send(ann, "PUT", "/drafts/big/seats/implementer/{name}")
  }

  map_features(ann)
  register_products(implementers)
  names = List.filled_by(feature_count * tests_per_feature, test_name)
  outcomes = Map.of(names, name => (name, Text("passed")))
  run = json.object().put("version", "1").put("outcomes", outcomes).finish()
  _ = send(implementers[0], "PUT", "/drafts/big/products/{long_id(0)}/results", run)

  path: Url = "/drafts/big/products/{long_id(0)}"
  :response(refused) = ann.send(path, web.Request { method: "DELETE" }) else panic("no reply came")
  if refused.status != 409 or refused.json().at("error").text() != "is_named" {
    panic("the removal wasn't refused")
  }

  for number in 1..product_count {
    _ = send(director, "DELETE", "/drafts/big/products/p{number}/shared-code/{long_id(0)}")
  }

  started = Clock.monotonic()
  _ = send(ann, "DELETE", path)
  Console.print("The removal took {Clock.monotonic() - started}.")
  left = send(ann, "GET", "/drafts/big/products").json().at("products").items().count()
  if left != product_count - 1 { panic("{left} products are left") }

  stop(server)
}

// Takes a draft with the most features, tests, products, disclosures and unconfirmed features that
// the limits allow through the built server, and kills the server before the director rules.
import exec
import json
import web
import ./big_draft {
  codebase_count, disclosure, feature_count, full_run, long_id, new_product, product_count,
  seat_implementers, start_draft, tests_of,
}
import ./built { approve, send, signed_in, start, stop }

const id_count = 2_000  // This includes the features that have been dropped.

// Each feature relies on all of those before it.
fn map_features(editor: web.Client, draft: Str) {
  for number in 0..feature_count {
    feature = json.object()
      .put("title", "Feature")
      .put("tests", tests_of(number))
      .put("relies_on", List.filled_by(number, at => long_id(at)))
      .put("at_risk", true)
    _ = send(editor, "PUT", "/drafts/{draft}/features/{long_id(number)}", feature.finish())
  }
}

// Each product discloses a library for the first feature, so every later one is unconfirmed. This
// also uses up the ids that the draft's features won't need.
fn register_early(editor: web.Client, implementers: [web.Client]) {
  untested = `{"title":"Feature","tests":[]}`
  _ = send(editor, "PUT", "/drafts/big/features/{long_id(0)}", untested)
  for number in 0..product_count {
    product = new_product("p{number}", disclosure(long_id(number * codebase_count), 1))
    _ = send(implementers[number % implementers.size], "POST", "/drafts/big/products", product)
  }

  for number in feature_count..id_count {
    _ = send(editor, "PUT", "/drafts/big/features/{long_id(number)}", untested)
    _ = send(editor, "DELETE", "/drafts/big/features/{long_id(number)}")
  }
}

// Each product passes everything, and uses libraries that no other does.
fn fill_products(implementers: [web.Client]) {
  run = full_run()
  for number in 0..product_count {
    implementer = implementers[number % implementers.size]
    for at in 0..codebase_count {
      body = disclosure(long_id(number * codebase_count + at), feature_count)
      _ = send(implementer, "POST", "/drafts/big/products/p{number}/shared-code", body)
    }

    _ = send(implementer, "PUT", "/drafts/big/products/p{number}/results", run)
  }
}

// Registers a product that discloses a library for `listed` features, and then fills the rest of
// the largest body with that library's name. Returns how long it took.
fn time_registration(implementer: web.Client, id: Str, listed: Size) -> Duration {
  body = new_product(id, disclosure("a", listed) + `,{"codebase":"a"}`.repeat(58_000))
  started = Clock.monotonic()
  _ = send(implementer, "POST", "/drafts/doomed/products", body)
  Clock.monotonic() - started
}

// Every other writer waits for a registration, so a disclosure mustn't cost more for coming after a
// long one. Taking the best of a few tries leaves out a busy machine's pauses.
fn check_repeated_disclosures(implementer: web.Client) {
  var after_short = 1h, after_long = 1h
  for number in 0..4 {
    after_short = min(after_short, time_registration(implementer, "short-{number}", 1))
    after_long = min(after_long, time_registration(implementer, "long-{number}", feature_count))
  }

  if after_long > after_short * 5 {
    panic("disclosures took {after_long} after a long one, and {after_short} after a short one")
  }
}

fn main() {
  var server = start()
  (director, ann) = (signed_in("/login", "director"), signed_in("/join", "ann"))
  for draft in ["big", "doomed"] { start_draft(director, draft) }
  implementers = seat_implementers(ann, "big")
  register_early(ann, implementers)
  for draft in ["big", "doomed"] {
    map_features(ann, draft)
    _ = send(ann, "POST", "/drafts/{draft}/call-for-implementations")
  }

  _ = send(ann, "PUT", "/drafts/doomed/seats/implementer/ann")
  check_repeated_disclosures(ann)

  // These are the drops that give the rules the most to check.
  for number in [feature_count / 2, 0] {
    outcome = send(ann, "DELETE", "/drafts/doomed/features/{long_id(number)}").json()
    if outcome.at("dropped").items().count() != feature_count / 2 {
      panic("the wrong features fell")
    }
  }

  fill_products(implementers)
  for part in ["features", "products", "evidence"] { _ = send(ann, "GET", "/drafts/big/{part}") }
  _ = send(ann, "GET", "/drafts/big/products/p0/results")
  _ = send(ann, "DELETE", "/drafts/big/features/{long_id(feature_count - 1)}")
  _ = send(ann, "POST", "/drafts/big/reopen")
  _ = send(ann, "PUT", "/drafts/big/features/{long_id(feature_count)}", `{"title":"F","tests":[]}`)
  _ = send(ann, "DELETE", "/drafts/big/features/{long_id(feature_count)}")
  _ = send(ann, "POST", "/drafts/big/call-for-implementations")
  every_id = json.object().put("features", List.filled_by(id_count, long_id)).finish()
  _ = send(implementers[0], "POST", "/drafts/big/products/p0/confirm", every_id)
  _ = send(director, "DELETE", "/drafts/big/products/p0/shared-code/{long_id(0)}")
  _ = send(implementers[0], "DELETE", "/drafts/big/products/p0/results")
  report =
    Text(send(ann, "POST", "/drafts/big/reports", `{"text":"Ready."}`).json().at("id").text())

  _ = exec.stop(server, :kill, 0s)
  server = start()
  _ = approve(director, "big", report)
  saved = send(ann, "GET", "/drafts/big/reports/{report}").json()
  if saved.at("status").text() != "approved" { panic("the report wasn't approved") }
  counts =
    saved.at("evidence").at("products").items().map(it => it.at("unconfirmed").items().count())
  if counts != [0] + List.filled(product_count - 1, id_count - 1) {
    panic("the wrong features are unconfirmed")
  }

  stop(server)
}

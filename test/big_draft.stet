// What the scripts share to build a draft that's as large as the limits allow.
import json
import web
import ./built { send, signed_in }

pub const feature_count = 500
pub const product_count = 30
pub const codebase_count = 20
const tests_per_feature = 40

pub fn long_id(number: Int) -> Text { number.zero_pad(64) }

pub fn test_names(first: Int, count: Size) -> List<Text> {
  List.filled_by(count, at => (first + at).zero_pad(200))
}

// No two features have a test in common.
pub fn tests_of(feature: Int) -> List<Text> {
  test_names(feature * tests_per_feature, tests_per_feature)
}

// The body of a run that passes every feature's tests.
pub fn full_run() -> Text {
  names = test_names(0, feature_count * tests_per_feature)
  outcomes = Map.of(names, name => (name, Text("passed")))
  json.object().put("version", "1").put("outcomes", outcomes).finish()
}

// The body of a disclosure that lists the first `count` features.
pub fn disclosure(codebase: Str, count: Size) -> Text {
  json.object().put("codebase", codebase).put("features", List.filled_by(count, long_id)).finish()
}

// `disclosures` are JSON objects, with commas between them.
pub fn new_product(id: Str, disclosures: Str) -> Text {
  """
    \{"id":"{id}","title":"P","shared_code":[{disclosures}]}
    """
}

// Ann, who has to have joined, becomes its chair and its editor.
pub fn start_draft(director: web.Client, draft: Str) {
  _ = send(director, "POST", "/drafts", json.object().put("id", draft).put("title", "Big").finish())
  for role in ["chair", "editor"] {
    _ = send(director, "PUT", "/drafts/{draft}/seats/{role}/ann")
  }
}

// It takes three to register the most products.
pub fn seat_implementers(chair: web.Client, draft: Str) -> List<web.Client> {
  ["bob", "cat", "dan"].map(name => {
    implementer = signed_in("/join", name)
    _ = send(chair, "PUT", "/drafts/{draft}/seats/implementer/{name}")
    implementer
  })
}

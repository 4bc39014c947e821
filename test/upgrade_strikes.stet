// Opens before_strikes/, which the build from before `unconfirmed` and `struck` saved. Its draft
// has a pending report that could be approved, in which q discloses lib for grid.
import json
import ./built { approve, send, signed_in, start_on, stop }

const old_files = embed "before_strikes/"

fn check_products(evidence: json.Node) {
  products = evidence.at("products")
  if products.item(1).at("shared_code").at("lib").at("features").json() != `["grid"]` {
    panic("q lost its disclosure")
  }

  for at in 0..2 {
    for list in ["unconfirmed", "struck"] {
      if products.item(at).at(list).json() != "[]" { panic("{list} isn't empty") }
    }
  }
}

fn main() {
  server = start_on(old_files)
  director = signed_in("/login", "director")
  report = Text(send(director, "GET", "/drafts/css").json().at("report").text())
  check_products(send(director, "GET", "/drafts/css/products").json().root())
  check_products(send(director, "GET", "/drafts/css/evidence").json().root())
  check_products(send(director, "GET", "/drafts/css/reports/{report}").json().at("evidence"))

  _ = approve(director, "css", report)
  stop(server)
}

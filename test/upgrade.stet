// Opens old_data/, which the build from before `unconfirmed` and `struck` saved. Its draft has a
// pending report that could be approved, in which q discloses lib for grid.
import exec
import io
import json
import ./built { send, signed_in, start }

const old_files = embed "old_data/"

fn check_products(evidence: json.Node) {
  products = evidence.at("products")
  if products.item(1).at("shared_code").at("lib").at("features").json() != `["grid"]` {
    panic("q lost its disclosure")
  }

  for at in 0..2 {
    for list in ["unconfirmed", "struck"] {
      if products.item(at).at(list).json() != "[]" { panic("{list} isn't empty") }
    }
  }
}

fn main() {
  io.make_private_folders("data")
  for (name, contents) in old_files { io.save_private("data/{name}", contents) }
  server = start()
  director = signed_in("/login", "director")
  report = Text(send(director, "GET", "/drafts/css").json().at("report").text())
  check_products(send(director, "GET", "/drafts/css/products").json().root())
  check_products(send(director, "GET", "/drafts/css/evidence").json().root())
  check_products(send(director, "GET", "/drafts/css/reports/{report}").json().at("evidence"))

  ruling = `{"verdict":"approved","text":"Yes."}`
  if send(director, "POST", "/drafts/css/reports/{report}/ruling", ruling).status != 200 {
    panic("the report wasn't approved")
  }

  if exec.stop(server, :term, 30s) is not :exited(0) { panic("the server didn't stop cleanly") }
}

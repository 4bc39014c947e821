// Opens before_disclosers/, which the build from before `disclosed_by` and `objections_at_ruling`
// saved. Its draft has a declined report and a pending one, in which q discloses lib. Ann holds
// every seat.
import exec
import io
import json
import ./built { send, signed_in, start }

const old_files = embed "before_disclosers/"

fn check_no_names(evidence: json.Node) {
  entry = evidence.at("products").item(1).at("shared_code").at("lib")
  if entry.at("disclosed_by").json() != "[]" { panic("an old disclosure has a name") }
}

fn main() {
  io.make_private_folders("data")
  for (name, contents) in old_files { io.save_private("data/{name}", contents) }
  server = start()
  (director, ann) = (signed_in("/login", "director"), signed_in("/login", "ann"))
  _ = send(ann, "POST", "/drafts/css/products/q/shared-code", `{"codebase":"lib"}`)
  check_no_names(send(ann, "GET", "/drafts/css/products").json().root())
  check_no_names(send(ann, "GET", "/drafts/css/evidence").json().root())

  listed = send(ann, "GET", "/drafts/css/reports").json()
  reports = listed.at("reports").items().map(report => Text(report.at("id").text()))
  for id in reports {
    report = send(ann, "GET", "/drafts/css/reports/{id}").json()
    check_no_names(report.at("evidence"))
    if report.root().json().contains("objections_at_ruling") { panic("an old report has a count") }
  }

  ruling = `{"verdict":"approved","text":"Yes."}`
  approved = send(director, "POST", "/drafts/css/reports/{reports[1]}/ruling", ruling)
  if approved.status != 200 { panic("the report wasn't approved") }
  counts = approved.json().at("objections_at_ruling").json()
  if counts != `{"unanswered":0,"answered":0,"sustained":0,"overruled":0}` {
    panic("the approval counts {counts}")
  }

  if exec.stop(server, :term, 30s) is not :exited(0) { panic("the server didn't stop cleanly") }
}

// Opens before_disclosers/, which the build from before `disclosed_by` and `objections_at_ruling`
// saved. Its draft has a declined report and a pending one, in which q discloses lib. Ann holds
// every seat.
import json
import ./built { approve, send, signed_in, start_on, stop }

const old_files = embed "before_disclosers/"

fn check_no_names(evidence: json.Node) {
  entry = evidence.at("products").item(1).at("shared_code").at("lib")
  if entry.at("disclosed_by").json() != "[]" { panic("an old disclosure has a name") }
}

fn main() {
  server = start_on(old_files)
  (director, ann) = (signed_in("/login", "director"), signed_in("/login", "ann"))
  _ = send(ann, "POST", "/drafts/css/products/q/shared-code", `{"codebase":"lib"}`)
  check_no_names(send(ann, "GET", "/drafts/css/products").json().root())
  check_no_names(send(ann, "GET", "/drafts/css/evidence").json().root())

  listed = send(ann, "GET", "/drafts/css/reports").json()
  reports = listed.at("reports").items().map(report => Text(report.at("id").text()))
  for id in reports {
    report = send(ann, "GET", "/drafts/css/reports/{id}").json()
    check_no_names(report.at("evidence"))
    if report.root().json().contains("objections_at_ruling") { panic("an old report has a count") }
  }

  counts = approve(director, "css", reports[1]).json().at("objections_at_ruling").json()
  if counts != `{"unanswered":0,"answered":0,"sustained":0,"overruled":0}` {
    panic("the approval counts {counts}")
  }

  stop(server)
}

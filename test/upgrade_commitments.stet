// Opens before_commitments/, which the build from before commitments saved. Ann holds every seat in
// its drafts, each of which has grid with the tests a and b. They're named for how they were left:
// requested, candidate and reopened.
import json
import web
import ./built { approve, send, signed_in, start_on, stop }

const old_files = embed "before_commitments/"

fn check_lists(evidence: json.Node, shortfalls: Str) {
  if evidence.at("shortfalls").json() != shortfalls { panic("the shortfalls aren't {shortfalls}") }
  if evidence.at("waivers").json() != "[]" { panic("there's a waiver") }
}

fn cut_grid(editor: web.Client, draft: Str) {
  _ = send(editor, "PUT", "/drafts/{draft}/features/grid", `{"title":"Grid","tests":["a"]}`)
}

fn main() {
  server = start_on(old_files)
  (director, ann) = (signed_in("/login", "director"), signed_in("/login", "ann"))

  report = Text(send(ann, "GET", "/drafts/requested").json().at("report").text())
  check_lists(send(ann, "GET", "/drafts/requested/reports/{report}").json().at("evidence"), "[]")
  _ = approve(director, "requested", report)

  _ = send(ann, "POST", "/drafts/candidate/reopen")
  cut_grid(ann, "candidate")
  check_lists(
    send(ann, "GET", "/drafts/candidate/evidence").json().root(),
    `[{"feature":"grid","dropped":false,"missing_tests":["b"]}]`,
  )
  _ = send(ann, "DELETE", "/drafts/candidate/features/grid")
  check_lists(
    send(ann, "GET", "/drafts/candidate/evidence").json().root(),
    `[{"feature":"grid","dropped":true,"missing_tests":[]}]`,
  )

  cut_grid(ann, "reopened")
  _ = send(ann, "POST", "/drafts/reopened/call-for-implementations")
  check_lists(send(ann, "GET", "/drafts/reopened/evidence").json().root(), "[]")

  stop(server)
}

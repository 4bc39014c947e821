// Opens before_commitments/, which the build from before commitments saved. Ann holds every seat in
// its drafts, each of which has grid with the tests a and b. They're named for how they were left:
// requested, candidate and reopened.
import exec
import io
import json
import web
import ./built { send, signed_in, start }

const old_files = embed "before_commitments/"

fn check_lists(evidence: json.Node, shortfalls: Str) {
  if evidence.at("shortfalls").json() != shortfalls { panic("the shortfalls aren't {shortfalls}") }
  if evidence.at("waivers").json() != "[]" { panic("there's a waiver") }
}

fn cut_grid(editor: web.Client, draft: Str) {
  _ = send(editor, "PUT", "/drafts/{draft}/features/grid", `{"title":"Grid","tests":["a"]}`)
}

fn main() {
  io.make_private_folders("data")
  for (name, contents) in old_files { io.save_private("data/{name}", contents) }
  server = start()
  (director, ann) = (signed_in("/login", "director"), signed_in("/login", "ann"))

  report = Text(send(ann, "GET", "/drafts/requested").json().at("report").text())
  check_lists(send(ann, "GET", "/drafts/requested/reports/{report}").json().at("evidence"), "[]")
  ruling = `{"verdict":"approved","text":"Yes."}`
  if send(director, "POST", "/drafts/requested/reports/{report}/ruling", ruling).status != 200 {
    panic("the report wasn't approved")
  }

  _ = send(ann, "POST", "/drafts/candidate/reopen")
  cut_grid(ann, "candidate")
  check_lists(
    send(ann, "GET", "/drafts/candidate/evidence").json().root(),
    `[{"feature":"grid","dropped":false,"missing_tests":["b"]}]`,
  )
  _ = send(ann, "DELETE", "/drafts/candidate/features/grid")
  check_lists(
    send(ann, "GET", "/drafts/candidate/evidence").json().root(),
    `[{"feature":"grid","dropped":true,"missing_tests":[]}]`,
  )

  cut_grid(ann, "reopened")
  _ = send(ann, "POST", "/drafts/reopened/call-for-implementations")
  check_lists(send(ann, "GET", "/drafts/reopened/evidence").json().root(), "[]")

  if exec.stop(server, :term, 30s) is not :exited(0) { panic("the server didn't stop cleanly") }
}

// Commits a draft to the most tests that the limits allow, and has them all waived at once.
import exec
import json
import web
import ./big_draft { start_draft, test_names }
import ./built { expect_conflict, send, signed_in, start, stop }

const call: Url = "/drafts/css/call-for-implementations"

fn map_grid(editor: web.Client, tests: [Text]) {
  feature = json.object().put("title", "Grid").put("tests", tests)
  _ = send(editor, "PUT", "/drafts/css/features/grid", feature.finish())
}

fn main() {
  var server = start()
  (director, ann) = (signed_in("/login", "director"), signed_in("/join", "ann"))
  start_draft(director, "css")
  for first in [20_000, 0] {
    map_grid(ann, test_names(first, 20_000))
    _ = send(ann, "POST", call)
    _ = send(ann, "POST", "/drafts/css/reopen")
  }

  map_grid(ann, test_names(40_000, 1))
  expect_conflict(ann, "POST", call, "too_many_commitments")
  if send(ann, "GET", "/drafts/css").json().at("stage").text() != "review" {
    panic("the draft left review")
  }

  commitment = send(ann, "GET", "/drafts/css/commitments/grid").json()
  for list in ["tests", "unmapped_tests"] {
    if commitment.at(list).json() != json.encode(test_names(0, 40_000)) {
      panic("the commitment has the wrong {list}")
    }
  }

  _ = send(ann, "GET", "/drafts/css/evidence")
  asked = send(ann, "POST", "/drafts/css/waivers", `{"feature":"grid","text":"Too many."}`).json()
  if asked.at("missing_tests").json() != json.encode(test_names(0, 40_000)) {
    panic("the waiver has the wrong tests")
  }

  _ = exec.stop(server, :kill, 0s)
  server = start()
  id = Text(asked.at("id").text())
  _ = send(ann, "GET", "/drafts/css/waivers/{id}")
  _ = send(
    director,
    "POST",
    "/drafts/css/waivers/{id}/ruling",
    `{"verdict":"granted","text":"Yes."}`,
  )
  if send(ann, "POST", call).status != 200 { panic("the call wasn't taken") }
  stop(server)
}

// Steps that the scripts share, to start the built server and call it.
import exec
import io
import json
import settings
import web

const password = "director password"

// Starts the server, and waits until it says that it's ready.
pub fn start() -> exec.Child {
  program = settings.program("PROGRAM") else panic("PROGRAM isn't set")
  options = exec.Start {
    output: :pipe,
    error: :inherit,
    env: [
      exec.Variable { name: "DIRECTOR_NAME", value: "director" },
      exec.Variable { name: "DIRECTOR_PASSWORD", value: password },
    ],
    overrides: exec.any_environment(),
  }

  :started(server) = exec.start(program, options) else panic("the server didn't start")
  if Exec.stream(server, :output)?.next() is none { panic("the server didn't start") }
  server
}

// Starts the server on the files of a data folder that an earlier build saved.
pub fn start_on(files: [(Str, [u8])]) -> exec.Child {
  io.make_private_folders("data")
  for (name, contents) in files { io.save_private("data/{name}", contents) }
  start()
}

pub fn stop(take server: exec.Child) {
  if exec.stop(server, :term, 30s) is not :exited(0) { panic("the server didn't stop cleanly") }
}

pub fn send(client: web.Client, method: Str, path: Url, body: Str = "") -> web.Response {
  client.request(path, web.Request {
    method,
    body: :bytes("application/json", body),
    max_body: 64 << 20,
  })
}

// `send` fails at any refusal, while this expects a 409 with the code.
pub fn expect_conflict(client: web.Client, method: Str, path: Url, code: Str) {
  :response(reply) = client.send(path, web.Request { method }) else panic("no reply came")
  if reply.status != 409 or reply.json().at("error").text() != code {
    panic("the request wasn't refused with {code}")
  }
}

pub fn signed_in(path: Url, name: Str) -> web.Client {
  url = settings.url("URL") else panic("URL isn't set")
  guest = web.Client { site: web.site(url) }
  login = json.object().put("name", name).put("password", password).finish()
  token = Text(send(guest, "POST", path, login).json().at("token").text())
  web.Client { ..guest, auth: web.bearer_from_secret(token, url) }
}

pub fn approve(director: web.Client, draft: Str, report: Str) -> web.Response {
  ruling = `{"verdict":"approved","text":"Yes."}`
  approved = send(director, "POST", "/drafts/{draft}/reports/{report}/ruling", ruling)
  if approved.status != 200 { panic("the report wasn't approved") }
  approved
}

// What the scripts share: starting the built server, and giving it a team and a puzzle.
import exec
import json
import settings
import web

pub const givens =
  "53..7....6..195....98....6.8...6...34..8.3..17...2...6.6....28....419..5....8..79"

const solution = "534678912672195348198342567859761423426853791713924856961537284287419635345286179"
const password = "a long password"
pub const solver_count = 30

// Starts the server, and waits until it says that it's ready.
pub fn start(more_settings: [exec.EnvVar] = []) -> exec.Child {
  program = settings.program("PROGRAM") else panic("PROGRAM isn't set")
  options = exec.Start {
    output: :pipe,
    settings: [
      exec.EnvVar { name: "COACH_NAME", value: "head" },
      exec.EnvVar { name: "COACH_PASSWORD", value: password },
    ] + more_settings,
    overrides: exec.any_environment(),
  }

  :started(server) = exec.start(program, options) else panic("the server didn't start")
  if Exec.stream(server, :output)?.next() is none { panic("the server didn't start") }
  server
}

// `key` is the request's `idempotency-key`.
pub fn send(
  client: web.Client,
  method: Str,
  path: Url,
  body: Str = "",
  key: Str? = none,
) -> json.Doc {
  headers: List<(Str, Str)> = if key is some(value) { [("idempotency-key", value)] } else { [] }
  request = web.Request { method, headers, body: :bytes("application/json", body.bytes) }
  json.parse(client.request(path, request).body)
}

fn enter(path: Url, name: Str) -> web.Client {
  url = settings.url("URL") else panic("URL isn't set")
  var client = web.Client { site: web.site(url) }
  login = json.object().put("name", name).put("password", password).finish()
  client.auth = web.bearer_from_secret(send(client, "POST", path, login).at("token").text(), url)
  client
}

// Returns the head coach and the solvers.
pub fn sign_up_team() -> (web.Client, List<web.Client>) {
  head = enter("/login", "head")
  solvers = List.filled_by(solver_count, at => enter("/join", "solver{at}"))
  for solver in solvers {
    member_id = json.parse(solver.get("/me").body).at("id").text()
    _ = send(head, "PUT", "/members/{member_id}/role", `{"role":"solver"}`)
  }

  (head, solvers)
}

pub fn true_facts() -> List<Text> {
  List.filled_by(729, at => {
    (cell, digit) = (at / 9, at % 9 + 1)
    sign = if solution[cell] - '0' == digit { "=" } else { "<>" }
    "r{cell / 9 + 1}c{cell % 9 + 1}{sign}{digit}"
  })
}

pub fn post_puzzle(head: web.Client, guided: Bool) -> Text {
  puzzle = json.object().put("title", "Sample").put("givens", givens).put("solution", solution)
  send(head, "POST", "/puzzles", puzzle.put("guided", guided).finish()).at("id").text()
}

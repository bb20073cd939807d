// The requests that the scenes send.
import json
import server/scenarios { Reply, TestClient, anonymous, as_user, start }
import ../sudoku/grid { Grid }
import ../sudoku/samples { givens, make_grid, solution }

pub const server_settings: List<Text> = ["COACH_NAME=head", "COACH_PASSWORD=head password"]

// Restarts the server with this `COACH_NAME`, and the password that `log_in` uses for it.
pub fn start_with_coach(name: Str) {
  start(["COACH_NAME={name}", "COACH_PASSWORD={name} password"])
}

fn enter(path: Str, name: Str) -> TestClient {
  as_user(name).with_login(anonymous().post(path, "name={name}&password={name}+password", :form))
}

pub fn sign_up(name: Str) -> TestClient { enter("/join", name) }

pub fn log_in(name: Str) -> TestClient { enter("/login", name) }

pub fn delete_account(member: TestClient) -> Reply {
  member.call("DELETE", "/me", json.object().put("password", "{member.name} password").finish())
}

pub fn id_of(member: TestClient) -> Text { member.get("/me").text_at("id") }

pub fn set_role(coach: TestClient, member: TestClient, role: Str) -> Reply {
  coach.put("/members/{id_of(member)}/role", json.object().put("role", role).finish())
}

// Signs someone up, and has the coach let them in.
pub fn admit(coach: TestClient, name: Str, role: Str = "solver") -> TestClient {
  member = sign_up(name)
  expect set_role(coach, member, role).status() == 200
  member
}

pub fn puzzle_body(
  title: Str,
  puzzle_givens: Str = givens,
  puzzle_solution: Str = solution,
) -> json.Writer {
  json.object().put("title", title).put("givens", puzzle_givens).put("solution", puzzle_solution)
}

pub fn post_puzzle(coach: TestClient, title: Str = "Warm-up") -> Reply {
  coach.post("/puzzles", puzzle_body(title).finish())
}

// `guided` is that field's JSON.
pub fn post_guided_puzzle(coach: TestClient, guided: Str = "true") -> Reply {
  coach.post("/puzzles", puzzle_body("Guided").raw("guided", guided).finish())
}

pub fn path_of(posted_puzzle: Reply) -> Text { "/puzzles/{posted_puzzle.text_at("id")}" }

// Posts the sample puzzle, and returns its path.
pub fn new_puzzle(coach: TestClient, guided: Bool = false) -> Text {
  path_of(if guided { post_guided_puzzle(coach) } else { post_puzzle(coach) })
}

// The premises are separated by spaces.
pub fn post_tip(
  author: TestClient,
  puzzle: Str,
  premises: Str,
  conclusion: Str,
  text: Str = "",
) -> Reply {
  body = json.object()
    .put("premises", premises.words().map(word => Text(word)))
    .put("conclusion", conclusion)
    .put("text", text)
  author.post("{puzzle}/tips", body.finish())
}

// The entries are as for `make_grid`.
pub fn upload(solver: TestClient, puzzle: Str, entries: Str) -> Reply {
  upload_grid(solver, puzzle, make_grid(entries))
}

pub fn upload_grid(solver: TestClient, puzzle: Str, grid: Grid) -> Reply {
  body = json.object().put("digits", "{grid.digits()}").put("candidates", grid.candidates())
  solver.put("{puzzle}/grid", body.finish())
}

pub fn upload_solution(solver: TestClient, puzzle: Str) {
  reply = solver.put("{puzzle}/grid", json.object().put("digits", solution).finish())
  expect reply.text_at("status") == "solved"
}

pub fn open_tip(reader: TestClient, puzzle: Str, tip_id: Str) -> Reply {
  reader.post("{puzzle}/feed/{tip_id}/open", "")
}

pub fn hints_of(reader: TestClient, puzzle: Str) -> Reply { reader.get("{puzzle}/hints") }

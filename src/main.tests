// These tests run the real server on a simulated network, disk and clock.
import server/scenarios { anonymous, day, kill, start, wait }
import ./clients { log_in, post_puzzle, puzzle_body, server_settings, sign_up }
import ./sudoku/samples { givens, solution }

with scenarios

fn with_server(scene: fn()) { scenarios.run(main, settings: server_settings, scene) }

// Accounts

test "an old session needs the password to delete the account" {
  with_server(() => {
    ann = sign_up("ann")
    wait(day)
    expect ann.delete("/me").status() == 403
    expect ann.call("DELETE", "/me", `{"password":"ann password"}`).status() == 204
  })
}

// Puzzles

test "only a coach posts a puzzle" {
  with_server(() => {
    expect post_puzzle(log_in("head")).text_at("givens") == givens
    expect post_puzzle(sign_up("ann")).status() == 403
    expect post_puzzle(anonymous()).status() == 401
  })
}

test "a puzzle is saved once for each idempotency key, even across a crash" {
  with_server(() => {
    head = log_in("head").with_header("idempotency-key", "k")
    id = post_puzzle(head).text_at("id")
    kill()
    start([])
    expect post_puzzle(head).text_at("id") == id
  })
}

test "a flawed puzzle is refused" {
  with_server(() => {
    head = log_in("head")
    expect head.post("/puzzles", puzzle_body("A", "53", solution)).text_at("field") == "givens"
    for (bad_givens, bad_solution, code) in [
      (givens, givens, "bad_solution"),
      (givens, "1".repeat(81), "bad_solution"),
      ("1" + givens[1..], solution, "bad_givens"),
    ] {
      reply = head.post("/puzzles", puzzle_body("A", bad_givens, bad_solution))
      expect reply.status() == 422 and reply.text_at("error") == code
    }
  })
}

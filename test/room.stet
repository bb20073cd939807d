// Runs the built server with each memory limit that README.md says is enough, on the data that it's
// given for. The script fails if any request is refused.
import exec
import json
import tasks
import web
import ./served { givens, post_puzzle, send, sign_up_team, solver_count, start }

data Load { memory: Setting, puzzles: Size, tips_per_puzzle: Size, premises: Size, text: Text }

// Every tip is usable, which makes a feed as large as it can be. Every solver has a grid for every
// puzzle, with all of its empty cells penciled. Each request has a key, since the server then keeps
// its reply, which takes the most room.
fn fill(solvers: [web.Client], puzzle_ids: [Text], load: Load) {
  tip = json.object()
    .put("premises", List.filled(load.premises, Text("r1c1<>1")))
    .put("conclusion", "r1c3=4")
    .put("text", load.text)
    .finish()

  var candidates = Map<Text, List<Int>>()
  for cell in 0..81 {
    candidates["r{cell / 9 + 1}c{cell % 9 + 1}"] = [1, 2, 3, 4, 5, 6, 7, 8, 9]
  }

  grid = json.object().put("digits", givens).put("candidates", candidates).finish()

  _ = tasks.map_index(
    solver_count,
    who => for id in puzzle_ids {
      _ = send(solvers[who], "PUT", "/puzzles/{id}/grid", grid, key: id)
      for at in who..load.tips_per_puzzle by solver_count {
        _ = send(solvers[who], "POST", "/puzzles/{id}/tips", tip, key: "{id}-{at}")
      }
    },
  )
}

fn read_together(solvers: [web.Client], id: Str, load: Load) {
  began = Clock.monotonic()
  _ = tasks.map_index(solver_count, who => {
    feed = json.parse(solvers[who].get("/puzzles/{id}/feed?limit=200").body)
    if feed.at("total").int() != load.tips_per_puzzle { panic("a feed has the wrong total") }
  })

  Console.print("{solver_count} feeds in {load.memory}: {Clock.monotonic() - began}")
}

fn run(load: Load) {
  variables = [
    exec.EnvVar { name: "STET_MEMORY", value: load.memory },
    exec.EnvVar { name: "DATA", value: "data-{load.memory}" },
  ]

  var server = start(variables)
  (head, solvers) = sign_up_team()
  puzzle_ids = List.filled_by(load.puzzles, _ => post_puzzle(head, guided: false))
  fill(solvers, puzzle_ids, load)
  for _ in 0..3 { read_together(solvers, puzzle_ids[0], load) }

  _ = exec.stop(server, :kill, 0s)
  server = start(variables)
  read_together(solvers, puzzle_ids[0], load)
  if exec.stop(server, :term, 10s) is not :exited(0) { panic("the server didn't stop cleanly") }
}

fn main() {
  run(Load {
    memory: "512M",
    puzzles: 500,
    tips_per_puzzle: 100,
    premises: 8,
    text: "x".repeat(200),
  })

  run(Load {
    memory: "4G",
    puzzles: 1,
    tips_per_puzzle: 5_000,
    premises: 729,
    text: "🧩".repeat(2_000),
  })
}

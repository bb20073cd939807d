// A scene runs the real server on a simulated network, disk and clock. The two here try every
// route, and those about one subject are in scenes/.
import server/access_test { Customer }
import server/request_search
import server/scenarios
import ./scenes/clients {
  admit, delete_account, log_in, open_tip, path_of, post_puzzle, post_tip, server_settings,
  set_role, sign_up, upload,
}
import ./scenes/lesson { Lesson }

with scenarios

pub fn with_server(scene: fn()) { scenarios.run(main, settings: server_settings, scene) }

// The next two tests find each route by themselves, and learn from this how to make it work.
fn set_up_team(name: Str) -> Customer {
  // The solver leaves and joins again, so that a replay of this request has their password.
  expect delete_account(sign_up(name)).status() == 204

  head = log_in("head")
  (coach, solver) = (admit(head, "{name}-coach", "coach"), admit(head, name))
  (outsider, dismissed) = (sign_up("{name}-outsider"), admit(head, "{name}-dismissed"))
  puzzle = path_of(post_puzzle(coach, "Puzzle of {name}"))
  _ = post_tip(solver, puzzle, "r1c1=5", "r1c3=4", "Tip of {name}")
  _ = upload(solver, puzzle, "r1c4=6 r1c3:124 r1c6:248")
  lesson = Lesson(coach, coach)
  expect open_tip(solver, lesson.puzzle, lesson.p).status() == 200
  expect set_role(coach, dismissed, "outsider").status() == 200

  team_routes = "/* except /me /join /login /logout /healthz"
  Customer {
    people: [admit(head, "{name}-head", "head_coach"), coach, solver],
    refused: [
      (outsider, team_routes),
      (dismissed, team_routes),
      (solver, "/members/*"),
      (solver, "/puzzles/:id/stalls"),
      (solver, "POST /puzzles"),
      (solver, "DELETE /puzzles/:id"),
    ],
  }
}

// A server has one team, so its routes are shared and it's the roles that are tested.
test "each route refuses those who don't have its role" {
  set_time_limit(5m)
  access_test.run(with_server, set_up_team, [:shared("/*")])
}

test "no sequence of requests breaks a rule or causes a panic" (seed: request_search.Seed) {
  set_time_limit(5m)
  request_search.run(with_server, seed, set_up_team)
}

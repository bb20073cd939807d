// A scene runs the real server on a simulated network, disk and clock. Those about one subject are
// in scenes/.
import json
import random
import tasks
import server/access_test { Customer }
import server/request_search
import server/scenarios { anonymous, kill, power_loss, Reply, start, TestClient, wait }
import server/two_worlds
import ./scenes/clients {
  admit, delete_account, hints_of, id_of, log_in, new_puzzle, open_tip, path_of, post_puzzle,
  post_tip, server_settings, set_role, sign_up, start_with_coach, upload, upload_grid,
}
import ./scenes/lesson { Lesson, q_at_2, q_at_3, Team }
import ./scenes/replies {
  expect_feed, feed_of, field_names, hinted_facts_in, hints_in, items_in, levels_of, names_in,
  roles_seen_by, solver_in,
}
import ./sudoku/facts { Fact }
import ./sudoku/grid { Grid }
import ./sudoku/model
import ./sudoku/samples { drawn_grid, givens, make_grid, make_tip, solution, true_fact, true_tip }
import ./sudoku/tip { Tip }

with scenarios

pub fn with_server(scene: fn()) { scenarios.run(main, settings: server_settings, scene) }

// Secrets

test "a solver can't tell whether someone else has a grid, or what's in it" {
  set_time_limit(5m)
  is_first_upload = each(true, false)
  two_worlds.run(with_server, worlds => {
    head = log_in("head")
    (ann, bob, outsider) = (admit(head, "ann"), admit(head, "bob"), sign_up("zed"))
    puzzle = new_puzzle(head)
    tip_id = post_tip(ann, puzzle, "", "r1c3=4").text_at("id")
    _ = post_tip(bob, puzzle, "r1c3=4", "r1c4=6")
    outsiders = [bob, outsider, anonymous()]
    if is_first_upload {
      _ = worlds.secretly(owner: ann, outsiders, () => upload(ann, puzzle, "r1c3=4 r1c4:26"))
    } else {
      _ = worlds.secretly_either(
        owner: ann,
        outsiders,
        first: () => upload(ann, puzzle, "r1c3=4 r1c4:26"),
        second: () => upload(ann, puzzle, "r1c3=2"),
      )
    }

    // Bob has no grid at first, and then the one that Ann may have.
    _ = feed_of(bob, puzzle)
    for other in outsiders { _ = open_tip(other, puzzle, tip_id) }
    _ = upload(bob, puzzle, "r1c3=4 r1c4:26")
    _ = post_tip(bob, puzzle, "r1c3=4", "r1c6=8")
    worlds.also_get(["{puzzle}/feed?limit=1", "{puzzle}/tips?limit=1"])
  })
}

test "a solver can't tell what someone else has opened, even of their own tips" {
  set_time_limit(5m)
  two_worlds.run(with_server, worlds => {
    Team { head, ann, bob, cyd } = Team()
    Lesson { puzzle, p, .. } = Lesson(head, bob)
    _ = worlds.secretly(owner: ann, outsiders: [bob, cyd], () => open_tip(ann, puzzle, p))
    for other in [bob, cyd] {
      expect levels_of(other, puzzle) == [0, 0, 0]
      expect open_tip(other, puzzle, p).int_at("level") == 1
      _ = upload(other, puzzle, "r1c3=4")
    }

    for other in [bob, cyd] { _ = post_tip(other, puzzle, "", "r5c5=5") }
  })
}

test "a solver can't tell two tips apart by fields that are above their level" {
  set_time_limit(5m)
  (level, premises, conclusion) =
    each((0, "r1c1=5", "r1c3=4"), (1, "r1c1=5", "r4c4=7"), (2, "r5c4=8", "r6c4<>5"))

  // One more opening is meant to tell. So is a trial tip once there's a level to share, as below.
  var except: List<Str> = ["POST /puzzles/:id/feed/:tip_id/open"]
  if level > 0 { except.push("POST /puzzles/:id/tips") }
  two_worlds.run(with_server, worlds => {
    head = log_in("head")
    (ann, bob) = (admit(head, "ann"), admit(head, "bob"))
    puzzle = new_puzzle(head, guided: true)
    posted = worlds.secretly_either(
      owner: bob,
      outsiders: [ann],
      first: () => post_tip(bob, puzzle, "r5c4=8", "r6c4=9", "Look at the middle."),
      second: () => post_tip(bob, puzzle, premises, conclusion, "Look again."),
    )

    for _ in 0..level {
      expect open_tip(ann, puzzle, posted.text_at("id")).status() == 200
    }

    expect levels_of(ann, puzzle) == [level]
    _ = upload(ann, puzzle, "r9c1=3")
    _ = post_tip(ann, puzzle, "", "r9c2=4")
  }, except)
}

test "a trial tip that guesses a covered conclusion shares its level, as README.md warns" {
  with_server(() => {
    Team { head, ann, bob, .. } = Team()
    Lesson { puzzle, q, .. } = Lesson(head, bob)
    _ = open_tip(ann, puzzle, q)
    for guess in ["r3c9<>4", "r3c9<>2"] { _ = post_tip(ann, puzzle, "", guess) }
    expect levels_of(ann, puzzle) == [0, 0, 1, 0, 1]
  })
}

test "an outsider can't tell that there's a puzzle" {
  set_time_limit(5m)
  two_worlds.run(with_server, worlds => {
    head = log_in("head")
    dismissed = admit(head, "ann")
    expect set_role(head, dismissed, "outsider").status() == 200
    outsiders = [dismissed, sign_up("zed"), anonymous()]
    id = worlds.secretly(owner: head, outsiders, () => post_puzzle(head)).text_at("id")
    for outsider in outsiders {
      _ = post_tip(outsider, "/puzzles/{id}", "", "r1c3=2")
      _ = upload(outsider, "/puzzles/{id}", "r1c3=2")
      _ = open_tip(outsider, "/puzzles/{id}", "none")
    }
  })
}

// The givens settle the solution, so two worlds can't differ in that alone.
test "a solver is told the same of any mistake, and of any false tip" {
  with_server(() => {
    head = log_in("head")
    (ann, puzzle) = (admit(head, "ann"), new_puzzle(head))
    _ = post_tip(head, puzzle, "", "r1c3=4")
    feeds = ["r1c3=2", "r9c1=1", "r1c3:12", "r1c1=1", "r1c3=1 r1c4=2"].map(entries => {
      _ = upload(ann, puzzle, entries)
      ann.get("{puzzle}/feed").body
    })

    refusals = [
      ("", "r1c3=2"),
      ("", "r9c1<>3"),
      ("r1c4=2", "r1c3=4"),
      ("r1c4=2 r1c6=2", "r1c3=1"),
    ].map(((premises, conclusion)) => post_tip(ann, puzzle, premises, conclusion).body)
    expect Set.of(feeds).size == 1 and Set.of(refusals).size == 1
  })
}

// Races and failures

test "a tip or a grid that races its puzzle's removal is saved first or refused" {
  with_server(() => {
    head = log_in("head")
    (ann, bob, puzzle) = (admit(head, "ann"), admit(head, "bob"), new_puzzle(head))
    statuses = simulate(only: [], () => tasks.map_index(3, i => match i {
      0 => post_tip(ann, puzzle, "", "r1c3=4").status()
      1 => upload(bob, puzzle, "r1c3=4").status()
      else => head.delete(puzzle).status()
    }))

    expect statuses[0] is 201 | 404 and statuses[1] is 200 | 404 and statuses[2] == 204
    expect ann.get("{puzzle}/feed").status() == 404
  })
}

test "teammates who upload at once each get their own feed" {
  with_server(() => {
    head = log_in("head")
    puzzle = new_puzzle(head)
    _ = post_tip(head, puzzle, "", "r1c3=4")
    _ = post_tip(head, puzzle, "r1c3=4", "r1c4=6")
    solvers = ["ann", "bob", "cyd"].map(name => admit(head, name))
    feeds = simulate(only: [], () => tasks.map_index(3, i => {
      _ = upload(solvers[i], puzzle, ["", "r1c3=4", "r1c3=2"][i])
      feed_of(solvers[i], puzzle).join(" ")
    }))

    expect feeds == ["r1c3=4", "r1c4=6", ""]
  })
}

test "a coach's puzzle that races their dismissal is saved first or refused" {
  with_server(() => {
    head = log_in("head")
    cyd = admit(head, "cyd", "coach")
    role_path = "/members/{id_of(cyd)}/role"
    statuses = simulate(only: [], () => tasks.map_index(2, i => {
      if i == 0 {
        post_puzzle(cyd).status()
      } else {
        head.put(role_path, `{"role":"solver"}`).status()
      }
    }))

    expect statuses[0] is 201 | 403 and statuses[1] == 200
    expect head.get("/puzzles").int_at("puzzles.size") == if statuses[0] == 201 { 1 } else { 0 }
  })
}

test "openings that race each other and an upload each count once" {
  with_server(() => {
    Team { head, ann, bob, cyd } = Team()
    Lesson { puzzle, p, p2, .. } = Lesson(head, bob)
    replies = simulate(only: [], () => tasks.map_index(4, i => match i {
      0 => open_tip(ann, puzzle, p)
      1 => open_tip(ann, puzzle, p2)
      2 => open_tip(cyd, puzzle, p)
      else => upload(ann, puzzle, "r1c3=4")
    }))

    expect replies[..2].map(reply => reply.int_at("level")).sorted() == [1, 2]
    expect levels_of(ann, puzzle) == [2, 2, 0] and levels_of(cyd, puzzle) == [1, 1, 0]
    expect ann.get("{puzzle}/grid").text_at("digits") == "534" + givens[3..]
  })
}

test "a look back that races an opening shows all of it or none" {
  with_server(() => {
    Team { head, ann, bob, .. } = Team()
    Lesson { puzzle, q, .. } = Lesson(head, bob)
    for _ in 0..2 { _ = open_tip(ann, puzzle, q) }
    replies = simulate(only: [], () => tasks.map_index(2, i => {
      if i == 0 { open_tip(ann, puzzle, q) } else { hints_of(ann, puzzle) }
    }))

    (seen, after) = (hints_in(replies[1]), hints_in(hints_of(ann, puzzle)))
    expect after == ([q_at_3], 3)
    expect seen == after or seen == ([q_at_2], 2)
  })
}

test "two openings at once with the same idempotency key open one level" {
  with_server(() => {
    head = log_in("head")
    puzzle = new_puzzle(head, guided: true)
    tip_id = post_tip(head, puzzle, "", "r1c3=4").text_at("id")
    repeater = head.with_header("idempotency-key", "k")
    levels = simulate(only: [], () => tasks.map_index(2, _ => {
      open_tip(repeater, puzzle, tip_id).int_at("level")
    }))

    expect levels == [1, 1] and levels_of(head, puzzle) == [1]
  })
}

test "whatever fails, an accepted opening is kept, and a retry doesn't open twice" {
  set_time_limit(5m)
  with_server(() => {
    head = log_in("head")
    Lesson { puzzle, q, .. } = Lesson(head, head)
    ann = admit(head, "ann").with_header("idempotency-key", "k")
    reply = simulate(() => open_tip(ann, puzzle, q))
    if reply.end is :status(200) { expect levels_of(ann, puzzle) == [0, 0, 1] }
    expect open_tip(ann, puzzle, q).int_at("level") == 1 and levels_of(ann, puzzle) == [0, 0, 1]
  })
}

// This runs many times, with a crash, a power loss or a disk fault at each write and sync in turn.
test "whatever fails, accepted tips and grids are kept, and a retry doesn't post a tip twice" {
  set_time_limit(5m)
  with_server(() => {
    head = log_in("head")
    (ann, puzzle) = (admit(head, "ann"), new_puzzle(head))
    poster = head.with_header("idempotency-key", "k")
    replies = simulate(() => tasks.map_index(2, i => {
      if i == 0 { post_tip(poster, puzzle, "", "r1c3=4") } else { upload(ann, puzzle, "r9c1=1") }
    }))

    // A call that was cut off has no status, and may or may not have been saved.
    if replies[0].end is :status(201) { expect feed_of(head, puzzle) == ["r1c3=4"] }
    if replies[1].end is :status(200) {
      expect ann.get("{puzzle}/feed").text_at("status") == "mistake"
    }

    expect post_tip(poster, puzzle, "", "r1c3=4").status() == 201
    expect feed_of(head, puzzle) == ["r1c3=4"]
  })
}

test "whatever fails, an accepted puzzle is kept, and a dismissed solver stays out" {
  set_time_limit(5m)
  with_server(() => {
    head = log_in("head")
    ann = admit(head, "ann")
    role_path = "/members/{id_of(ann)}/role"
    replies = simulate(() => tasks.map_index(2, i => {
      if i == 0 { post_puzzle(head) } else { head.put(role_path, `{"role":"outsider"}`) }
    }))

    if replies[0].end is :status(201) {
      expect head.get(path_of(replies[0])).text_at("solution") == solution
    }

    if replies[1].end is :status(200) { expect ann.get("/puzzles").status() == 403 }
  })
}

test "whatever fails in a start, it makes the only head coach or changes no role" {
  set_time_limit(5m)
  with_server(() => {
    head = log_in("head")
    (dee, _) = (admit(head, "dee", "coach"), admit(head, "cyd", "head_coach"))
    simulate(() => start_with_coach("head2"))

    // These are sorted, since a clock that's set back can list the new member before older ones.
    replaced: List<Text> = ["cyd: outsider", "dee: coach", "head2: head_coach", "head: outsider"]
    roles = roles_seen_by(dee).sorted()
    expect roles == replaced or roles == ["cyd: head_coach", "dee: coach", "head: head_coach"]

    start_with_coach("head2")
    power_loss()
    start(["COACH_NAME="])
    expect roles_seen_by(dee).sorted() == replaced
  })
}

// A model of the whole service

type Pick = Int where 0 <= it <= 5
type Action = post(premise: Pick, conclusion: Pick) | remove_oldest | upload(Pick) | crash
type Actions = List<Action> where it.size <= 16

// The last fact is false, and the last grid has a mistake.
const fact_choices: List<Text> = ["r1c1=5", "r1c3=4", "r1c3<>1", "r1c4=6", "r1c4<>2", "r1c4=2"]
const grid_choices: List<Text> = ["", "r1c3:24", "r1c3=4", "r1c4:6", "r1c3:124 r1c4=6", "r1c3:12"]

test "the server's feed agrees with a plain version" (actions: Actions) {
  set_time_limit(5m)
  with_server(() => {
    head = log_in("head")
    (ann, puzzle) = (admit(head, "ann"), new_puzzle(head))
    var grid = make_grid(""), posted = List<Tip>(), ids = List<Text>()
    for action in actions {
      match action {
        :post(premise, conclusion) => {
          reply = post_tip(head, puzzle, fact_choices[premise], fact_choices[conclusion])
          expect reply.status() == if premise == 5 or conclusion == 5 { 422 } else { 201 }
          if reply.status() == 201 {
            posted.push(make_tip(fact_choices[premise], fact_choices[conclusion]))
            ids.push(reply.text_at("id"))
          }
        }
        :remove_oldest => if not ids.is_empty() {
          expect head.delete("{puzzle}/tips/{ids.remove(0)}").status() == 204
          _ = posted.remove(0)
        }
        :upload(pick) => {
          expect upload(ann, puzzle, grid_choices[pick]).status() == 200
          grid = make_grid(grid_choices[pick])
        }
        :crash => {
          kill()
          start([])
        }
      }

      expect_feed(ann.get("{puzzle}/feed"), ids, model.expected_feed(grid, posted))
    }
  })
}

test "members' roles agree with a plain version, over any starts and changes of role" (seed: u64) {
  set_time_limit(5m)
  with_server(() => {
    var rng = random.new(seed), newest_head = log_in("head")
    var roles = Map<Text, Text>(), clients = Map<Text, TestClient>()
    roles["head"] = "head_coach"
    clients["head"] = newest_head

    for _ in 0..12 {
      name = ["head", "ann", "bob", "cyd", "dee", "ed"][rng.below(6)]
      if rng.below(2) == 0 {
        is_good_password = rng.below(4) > 0
        password = if is_good_password { "{name} password" } else { Text("x") }
        start(["COACH_NAME={name}", "COACH_PASSWORD={password}"])
        if is_good_password and not roles.has(name) {
          for other in roles.keys() {
            if roles[other] == "head_coach" { roles[other] = "outsider" }
          }

          newest_head = log_in(name)
          roles[name] = "head_coach"
          clients[name] = newest_head
        }
      } else if roles.get(name) != "head_coach" {
        if not clients.has(name) { clients[name] = sign_up(name) }
        roles[name] = ["outsider", "solver", "coach", "head_coach"][rng.below(4)]
        expect set_role(newest_head, clients[name], roles[name]).status() == 200
      }

      expect roles_seen_by(newest_head) == roles.map((member, role) => "{member}: {role}")
      for member, role in roles {
        expect clients[member].get("/puzzles").status()
          == if role == "outsider" { 403 } else { 200 }
      }
    }
  })
}

// What the plain version knows of one solver: each grid that they uploaded and when, and the
// conclusion of each tip that they opened.
data Solver {
  name: Text,
  uploads: List<(Grid, Moment)> = [],
  openings: List<Fact> = [],
  is_on_team: Bool = true,
}

fn Solver.grid(self) -> Grid {
  if @uploads.last() is some((grid, _)) { grid } else { make_grid("") }
}

fn Solver.level_of(self, tip: Tip) -> Int { model.expected_level(@openings, tip.conclusion) }

fn Solver.open(edit self, conclusion: Fact) {
  if @uploads.is_empty() { @uploads.push((make_grid(""), Clock.now())) }
  @openings.push(conclusion)
}

fn Solver.progressed_at(self) -> Moment {
  @uploads[model.last_progress(@uploads.map(((grid, _)) => grid))].1
}

fn cell_name(cell: Int) -> Text { "r{cell / 9 + 1}c{cell % 9 + 1}" }

fn expect_counts(report: Reply, list: Str, field: Str, expected: Set<(Text, Int)>) {
  counts = items_in(report, list).map(item => (item.text_at(field), item.int_at("solvers")))
  expect Set.of(counts) == expected and counts.size == expected.size
  expect counts.map(((_, count)) => -count).is_sorted()
}

fn expect_report(report: Reply, solvers: [Solver], posted: [Tip]) {
  var listed = solvers.filter_map(solver => {
    (grid, _) = try solver.uploads.last()
    if not solver.is_on_team { return none }
    row = model.expected_row(grid, posted, is_idle: Clock.now() - solver.progressed_at() >= 10m)
    (solver, grid, row)
  })

  listed.sort_by(((solver, _, row)) => (row.stalled is none, solver.progressed_at()))
  expect names_in(report, "solvers") == listed.map(((solver, _, _)) => solver.name)
  for at, entry in items_in(report, "solvers") {
    (_, grid, row) = listed[at]
    expect entry.text_at("status") == row.status
    expect entry.json_at("stalled") == json.encode(row.stalled)
    expect entry.int_at("usable_tips") == row.usable_tips
    expect entry.json_at("wrong_cells") == json.encode(row.wrong_cells.map(cell_name))
    expect entry.text_at("digits") == "{grid.digits()}"
    expect entry.json_at("candidates") == json.encode(grid.candidates())
  }

  waiting = solvers.filter(solver => solver.is_on_team and solver.uploads.is_empty())
  expect names_in(report, "not_started") == waiting.map(solver => solver.name)

  rows = listed.map(((_, _, row)) => row)
  wrong = model.expected_counts(rows, row => row.wrong_cells.map(cell_name))
  open = model.expected_counts(rows, row => row.open_cells.map(cell_name))
  missing = model.expected_counts(rows, row => row.missing_facts.map(fact => "{fact}"))
  expect_counts(report, "wrong_cells", "cell", wrong)
  expect_counts(report, "open_cells", "cell", open)
  expect_counts(report, "missing_facts", "fact", missing)
}

test "the server's stall report agrees with a plain version" (seed: u64) {
  set_time_limit(5m)
  with_server(() => {
    var rng = random.new(seed), posted = List<Tip>()
    var solvers = ["ann", "bob", "cyd"].map(name => Solver { name })
    head = log_in("head")
    clients = solvers.map(solver => admit(head, solver.name))
    (puzzle, other_puzzle) = (new_puzzle(head), new_puzzle(head))
    _ = post_tip(head, other_puzzle, "", "r9c1=3")
    _ = upload(head, other_puzzle, "r9c1=1")

    for _ in 0..16 {
      who = rng.below(3)
      match rng.below(8) {
        0..=3 => if solvers[who].is_on_team {
          grid = drawn_grid(edit rng)
          expect upload_grid(clients[who], puzzle, grid).status() == 200
          solvers[who].uploads.push((grid, Clock.now()))
        }
        4 | 5 => {
          tip = true_tip(edit rng)
          premises = tip.premises.map(fact => "{fact}").join(" ")
          expect post_tip(head, puzzle, premises, "{tip.conclusion}").status() == 201
          posted.push(tip)
        }
        6 => {
          solvers[who].is_on_team = not solvers[who].is_on_team
          role = if solvers[who].is_on_team { "solver" } else { "outsider" }
          expect set_role(head, clients[who], role).status() == 200
        }
        else => wait(6m)
      }

      // No number of these waits makes just ten minutes, where a request's own time would matter.
      wait(70s)
      expect_report(head.get("{puzzle}/stalls"), solvers, posted)
    }
  })
}

const fields_by_level: List<Text> = [
  "id author level posted_at unlocks",
  "id author level box posted_at unlocks",
  "id author level box cell premises posted_at unlocks",
  "id author level box cell premises conclusion text posted_at unlocks",
]

fn box_number(cell: Int) -> Int {
  ["111222333", "444555666", "777888999"].map(row => row.repeat(3)).join("")[cell] - '0'
}

fn expect_entry(entry: Str, tip: Tip, level: Int) {
  (shown, cell) = (json.parse(entry), Int(tip.conclusion.cell))
  expect field_names(entry) == fields_by_level[level] and shown.at("level").int() == level
  if level >= 1 { expect shown.at("box").int() == box_number(cell) }
  if level >= 2 {
    expect shown.at("cell").text() == cell_name(cell)
    expect shown.at("premises").decode<List<Fact>>() == tip.premises
  }

  if level == 3 { expect shown.at("conclusion").text() == "{tip.conclusion}" }
}

fn expect_hints(report: Reply, solvers: [Solver]) {
  for solver in solvers {
    if solver.uploads.is_empty() { continue }
    levels = model.expected_hints(solver.openings)
    (hints, used) = hints_in(solver_in(report, solver.name))
    expect hints == levels.map(((fact, level)) => {
      json.object().put("fact", "{fact}").put("level", level).finish()
    })

    expect used == levels.sum(((_, level)) => level)
  }

  expected = model.expected_hinted_facts(solvers.map(solver => solver.openings))
  expect hinted_facts_in(report)
    == expected.map(((fact, opened, revealed)) => "{fact} ({opened}, {revealed})")
}

fn expect_look_back(reply: Reply, solver: Solver) {
  levels = model.expected_hints(solver.openings)
  (hints, used) = hints_in(reply)
  expect hints == levels.map(((fact, level)) => {
    var entry = json.object().put("level", level).put("box", box_number(fact.cell))
    if level >= 2 { entry = entry.put("cell", cell_name(fact.cell)) }
    if level == 3 { entry = entry.put("fact", "{fact}") }
    entry.finish()
  })

  expect used == levels.sum(((_, level)) => level)
}

test "a guided puzzle's feeds, openings, hints and report agree with a plain version" (seed: u64) {
  set_time_limit(5m)
  with_server(() => {
    var rng = random.new(seed), posted = List<Tip>(), ids = List<Text>()
    var solvers = ["ann", "bob"].map(name => Solver { name })
    head = log_in("head")
    clients = solvers.map(solver => admit(head, solver.name))
    puzzle = new_puzzle(head, guided: true)

    for _ in 0..24 {
      while posted.size < 4 {
        premises = List.filled_by(rng.below(2), _ => true_fact(edit rng))
        tip = Tip { premises, conclusion: true_fact(edit rng) }
        words = premises.map(fact => "{fact}").join(" ")
        ids.push(post_tip(head, puzzle, words, "{tip.conclusion}").text_at("id"))
        posted.push(tip)
      }

      (who, pick) = (rng.below(2), rng.below(4))
      match rng.below(10) {
        0..=4 => for _ in 0..=rng.below(3) {
          grid = solvers[who].grid()
          reply = open_tip(clients[who], puzzle, ids[pick])
          if model.expected_feed(grid, posted).first_where(it => it.0 == pick)
              is some((_, unlocks)) {
            solvers[who].open(posted[pick].conclusion)
            expect reply.text_at("id") == ids[pick] and reply.int_at("unlocks") == unlocks
            expect_entry(reply.body, posted[pick], solvers[who].level_of(posted[pick]))
          } else {
            expect reply.status() == if model.has_mistake(grid) { 409 } else { 404 }
          }
        }
        5 | 6 => {
          grid = drawn_grid(edit rng)
          expect upload_grid(clients[who], puzzle, grid).status() == 200
          solvers[who].uploads.push((grid, Clock.now()))
        }
        7 | 8 => {
          expect head.delete("{puzzle}/tips/{ids.remove(pick)}").status() == 204
          _ = posted.remove(pick)
        }
        else => {
          kill()
          start([])
        }
      }

      for at, solver in solvers {
        expect_look_back(hints_of(clients[at], puzzle), solver)
        feed = clients[at].get("{puzzle}/feed")
        expected = model.expected_feed(solver.grid(), posted)
        expect_feed(feed, ids, expected)
        for place, (tip, _) in expected {
          expect_entry(feed.json_at("tips.{place}"), posted[tip], solver.level_of(posted[tip]))
        }
      }

      wait(70s)  // As above, this never makes just ten minutes.
      report = head.get("{puzzle}/stalls")
      expect_report(report, solvers, posted)
      expect_hints(report, solvers)
    }
  })
}

// Every route

// The next two tests find each route by themselves, and learn from this how to make it work.
fn set_up_team(name: Str) -> Customer {
  // The solver leaves and joins again, so that a replay of this request has their password.
  expect delete_account(sign_up(name)).status() == 204

  head = log_in("head")
  (coach, solver) = (admit(head, "{name}-coach", "coach"), admit(head, name))
  (outsider, dismissed) = (sign_up("{name}-outsider"), admit(head, "{name}-dismissed"))
  puzzle = path_of(post_puzzle(coach, "Puzzle of {name}"))
  _ = post_tip(solver, puzzle, "r1c1=5", "r1c3=4", "Tip of {name}")
  _ = upload(solver, puzzle, "r1c4=6 r1c3:124 r1c6:248")
  lesson = Lesson(coach, coach)
  expect open_tip(solver, lesson.puzzle, lesson.p).status() == 200
  expect set_role(coach, dismissed, "outsider").status() == 200

  team_routes = "/* except /me /join /login /logout /healthz"
  Customer {
    people: [admit(head, "{name}-head", "head_coach"), coach, solver],
    refused: [
      (outsider, team_routes),
      (dismissed, team_routes),
      (solver, "/members/*"),
      (solver, "/puzzles/:id/stalls"),
      (solver, "POST /puzzles"),
      (solver, "DELETE /puzzles/:id"),
    ],
  }
}

// A server has one team, so its routes are shared and it's the roles that are tested.
test "each route refuses those who don't have its role" {
  set_time_limit(5m)
  access_test.run(with_server, set_up_team, [:shared("/*")])
}

test "no sequence of requests breaks a rule or causes a panic" (seed: request_search.Seed) {
  set_time_limit(5m)
  request_search.run(with_server, seed, set_up_team)
}

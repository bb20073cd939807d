import random
import ./model
import ./samples { drawn_grid, make_grid, sample_puzzle }

// Uploads these grids a minute apart, and returns the minute of the last one that made progress.
fn last_progress(uploads: [Str]) -> Int {
  var attempt: Attempt? = none
  for minute, entries in uploads {
    attempt = Attempt(sample_puzzle(), attempt, make_grid(entries), Moment.epoch() + 1m * minute)
  }

  (attempt else panic("there was an upload")).progressed_at.seconds() / 60
}

test "placing a digit or ruling one out is progress" {
  expect last_progress(["", each("r1c3=4", "r1c3:14")]) == 1
}

test "the same grid, a mistake or a step that's redone isn't progress" {
  expect last_progress(["r1c3=4", "r1c3=4"]) == 0
  expect last_progress(["", "r1c3=2 r1c4=6"]) == 0
  expect last_progress(["r1c3=4", "", "r1c3=4"]) == 0
}

test "rubbing out a mark for a digit that the cell sees isn't progress" {
  expect last_progress(["r1c3:45", "r1c3:4"]) == 0
  expect last_progress(["r5c5=5 r5c2:25", "r5c5=5 r5c2:2"]) == 0
}

test "a mistake doesn't hide the progress that follows it" {
  expect last_progress(["r1c3=2 r1c4=6 r1c6=8", "r1c3=4"]) == 1
}

test "a new fact is progress, however many others the grid has lost" {
  expect last_progress(["r1c3=4 r1c4=6 r1c6=8", each("r5c5=5", "r9c1:13")]) == 1
}

test "facts from several earlier grids aren't new when they're put together" {
  expect last_progress(["r1c3=4", "r5c5=5", "r9c1=1", "r1c3=4 r5c5=5"]) == 1
}

test "a row with no earlier facts goes by its own grid, unless that has a mistake" {
  (entries, is_correct) = each(("r1c3=4", true), ("r1c3=4 r9c1=1", false))
  (then, now) = (Moment.epoch(), Moment.epoch() + 1h)
  saved = Attempt { grid: make_grid(entries), uploaded_at: then + 1m, progressed_at: then }
  spoiled = Attempt(sample_puzzle(), saved, make_grid("r9c1=1"), now)
  expect spoiled.progressed_at == then
  expect Attempt(sample_puzzle(), each(saved, spoiled), make_grid("r1c3=4"), now).progressed_at
    == if is_correct { then } else { now }
}

test "the last progress agrees with a plain version" (seed: u64) {
  var rng = random.new(seed), uploads = List<Grid>(), previous: Attempt? = none
  for minute in 0..5 {
    grid = drawn_grid(edit rng)
    uploads.push(grid)
    attempt = Attempt(sample_puzzle(), previous, grid, Moment.epoch() + 1m * minute)
    expect attempt.uploaded_at == Moment.epoch() + 1m * minute
    expect attempt.progressed_at == Moment.epoch() + 1m * model.last_progress(uploads)
    previous = attempt
  }
}

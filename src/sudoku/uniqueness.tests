import random
import ./cells { are_peers }
import ./samples { digits, givens, sample_puzzle, solution }

test "the sample has one solution, and an empty grid has more" {
  expect has_one_solution(sample_puzzle())
  expect has_one_solution(Puzzle(digits(solution), digits(solution)))
  expect not has_one_solution(Puzzle(digits(".".repeat(81)), digits(solution)))
}

test "a very hard puzzle has one solution, until it loses any given" {
  hard = "8..........36......7..9.2...5...7.......457.....1...3...1....68..85...1..9....4.."
  solved =
    digits("812753649943682175675491283154237896369845721287169534521974368438526917796318452")
  expect has_one_solution(Puzzle(digits(hard), solved))
  for cell in 0..81 {
    if hard[cell] == '.' { continue }
    expect not has_one_solution(Puzzle(digits(hard[..cell] + "." + hard[cell + 1..]), solved))
  }
}

// Tries every digit in the first empty cell.
fn count_solutions(grid: Digits) -> Int {
  cell = grid.cells.find(none) else return 1
  var total = 0
  for digit in 1..=9 {
    is_seen = any other in 0..81 {
      grid.cells[other] == Digit(digit) and are_peers(Cell(cell), Cell(other))
    }

    if is_seen { continue }
    var next = copy grid
    next.cells[cell] = Digit(digit)
    total += count_solutions(next)
  }

  total
}

test "the search agrees with counting every solution" {
  var rng = random.new(1), unique_count = 0
  for _ in 0..100 {
    var partial = digits(solution)
    for _ in 0..60 { partial.cells[rng.below(81)] = none }
    is_unique = count_solutions(partial) == 1
    expect has_one_solution(Puzzle(partial, digits(solution))) == is_unique
    if is_unique { unique_count += 1 }
  }

  expect 20 <= unique_count <= 80  // Both answers were tried.
}

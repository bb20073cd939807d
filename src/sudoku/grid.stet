// A solver's grid: the facts that it holds, and its mistakes.
import ./cells { are_peers, Cell, CellName, Digit, Digits }
import ./facts { Fact }
import ./puzzle { Puzzle }

// Marks are all the digits that the solver still thinks possible for a cell.
pub type Marks = List<Digit> where it.size <= 9
pub type Square = filled(Digit) | penciled(Marks) | blank

pub data Grid { squares: [Square; 81] }

// What an upload says of one cell. It may leave out a given, and a filled cell's marks are dropped.
spec fn uploaded_square(given: Digit?, entered: Digit?, marks: Marks?) -> Square {
  match (entered, given, marks) {
    (some(digit), _, _) | (none, some(digit), _) => :filled(digit)
    (none, none, some(penciled)) if penciled.size > 0 => :penciled(penciled)
    else => :blank
  }
}

pub fn Grid.new(givens: Digits, digits: Digits, candidates: Map<CellName, Marks>) -> Grid {
  claim every cell: Cell {
    result.squares[cell]
      == uploaded_square(givens.cells[cell], digits.cells[cell], candidates.get(CellName { cell }))
  }

  var squares: [Square; 81] = [:blank; 81]
  for cell in 0..81 {
    if (digits.cells[cell] else givens.cells[cell]) is some(digit) {
      squares[cell] = :filled(digit)
    } else if candidates.get(CellName { cell: Cell(cell) }) is some(marks)
        and not marks.is_empty() {
      squares[cell] = :penciled(marks)
    }
  }

  Grid { squares }
}

pub fn Grid.of_givens(givens: Digits) -> Grid {
  claim every cell: Cell {
    result.squares[cell] == if givens.cells[cell] is some(digit) { :filled(digit) } else { :blank }
  }

  Grid(givens, givens, Map())
}

pub fn Grid.digits(self) -> Digits {
  claim every cell: Cell {
    result.cells[cell] == if @squares[cell] is :filled(digit) { some(digit) } else { none }
  }

  var cells: [Digit?; 81] = [none; 81]
  for cell, square in @squares {
    if square is :filled(digit) { cells[cell] = digit }
  }

  Digits { cells }
}

pub fn Grid.candidates(self) -> Map<CellName, Marks> {
  claim every name: CellName {
    result.get(name) == if @squares[name.cell] is :penciled(marks) { some(marks) } else { none }
  }

  var found = Map<CellName, Marks>()
  for cell, square in @squares {
    invariant every name: CellName {
      found.get(name)
        == if name.cell < cell and @squares[name.cell] is :penciled(marks) {
          some(marks)
        } else {
          none
        }
    }

    if square is :penciled(marks) { found[CellName { cell: Cell(cell) }] = marks }
  }

  found
}

// Whether the grid leaves a digit possible in a cell. An empty cell has ruled out its peers'
// digits, even if they're still penciled there, and any that its marks leave out.
pub spec fn Grid.allows(self, cell: Cell, digit: Digit) -> Bool {
  is_free = every peer: Cell {
    if are_peers(cell, peer) { @squares[peer] != :filled(digit) }
  }

  match @squares[cell] {
    :filled(entered) => entered == digit
    :penciled(marks) => is_free and marks.has(digit)
    :blank => is_free
  }
}

pub fn Grid.holds(self, fact: Fact) -> Bool {
  claim result == match fact.kind {
    :placed => @squares[fact.cell] == :filled(fact.digit)
    :ruled_out => not @allows(fact.cell, fact.digit)
  }

  match @squares[fact.cell] {
    :filled(digit) => (fact.kind is :placed) == (digit == fact.digit)
    :penciled(marks) =>
      fact.kind is :ruled_out and (not marks.has(fact.digit) or @is_in_peer(fact.cell, fact.digit))
    :blank => fact.kind is :ruled_out and @is_in_peer(fact.cell, fact.digit)
  }
}

fn Grid.is_in_peer(self, cell: Cell, digit: Digit) -> Bool {
  any other in 0..81 {
    @squares[other] is :filled(found) and found == digit and are_peers(cell, Cell(other))
  }
}

// A mistake is a wrong digit, or marks that leave out the right one.
pub fn Grid.is_wrong_at(self, puzzle: Puzzle, cell: Cell) -> Bool {
  match @squares[cell] {
    :filled(digit) => digit != puzzle.solution[cell]
    :penciled(marks) => not marks.has(puzzle.solution[cell])
    :blank => false
  }
}

pub type Status = mistake | in_progress | solved

pub fn Grid.status(self, puzzle: Puzzle) -> Status {
  // A solver is told of a mistake exactly when their grid holds something that's false.
  claim (result is :mistake) == any fact: Fact { @holds(fact) and not puzzle.is_true(fact) }
  claim (result is :mistake) == any cell: Cell { @is_wrong_at(puzzle, cell) }
  claim (result is :solved)
    == every cell in 0..81 { @squares[cell] == :filled(puzzle.solution[cell]) }

  for cell in 0..81 {
    if @is_wrong_at(puzzle, Cell(cell)) {
      // Either kind of mistake rules out the right digit.
      prove @holds(Fact { cell: Cell(cell), kind: :ruled_out, digit: puzzle.solution[cell] })
      return :mistake
    }
  }

  if @squares.all(square => square is :filled(_)) { :solved } else { :in_progress }
}

// An upload is called a mistake exactly when something that the solver sent is wrong: a digit, or
// the candidates of an empty cell.
pub proof fn only_what_was_sent_is_judged(
  puzzle: Puzzle,
  digits: Digits,
  candidates: Map<CellName, Marks>,
) {
  claim (Grid(puzzle.givens, digits, candidates).status(puzzle) is :mistake) == any cell: Cell {
    match digits.cells[cell] {
      some(digit) => digit != puzzle.solution[cell]
      none => puzzle.givens.cells[cell] is none
        and candidates.get(CellName { cell }) is some(marks)
        and not marks.is_empty()
        and not marks.has(puzzle.solution[cell])
    }
  }
}

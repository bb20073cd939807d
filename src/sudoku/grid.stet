// A solver's grid: the facts that it holds, and its mistakes.
import ./cells { are_peers, Cell, CellName, Digit, Digits }
import ./facts { Fact }
import ./puzzle { Puzzle }

// Marks are all the digits that the solver still thinks possible for a cell.
pub type Marks = List<Digit> where it.size <= 9
pub type Square = filled(Digit) | penciled(Marks) | blank

pub data Grid { squares: [Square; 81] }

// Makes a grid from an upload. It may leave out givens, and a filled cell's marks are dropped.
pub fn Grid.new(givens: Digits, digits: Digits, candidates: Map<CellName, Marks>) -> Grid {
  var squares: [Square; 81] = [:blank; 81]
  for cell in 0..81 {
    if (digits.cells[cell] else givens.cells[cell]) is some(digit) {
      squares[cell] = :filled(digit)
    } else if candidates.get(CellName { cell: Cell(cell) }) is some(marks)
        and not marks.is_empty() {
      squares[cell] = :penciled(marks)
    }
  }

  Grid { squares }
}

pub fn Grid.of_givens(givens: Digits) -> Grid { Grid(givens, givens, Map()) }

pub fn Grid.digits(self) -> Digits {
  var cells: [Digit?; 81] = [none; 81]
  for cell, square in @squares {
    if square is :filled(digit) { cells[cell] = digit }
  }

  Digits { cells }
}

pub fn Grid.candidates(self) -> Map<CellName, Marks> {
  var found = Map<CellName, Marks>()
  for cell, square in @squares {
    if square is :penciled(marks) { found[CellName { cell: Cell(cell) }] = marks }
  }

  found
}

// Marks are taken at their word. A cell that has none has ruled out just its peers' digits.
pub fn Grid.holds(self, fact: Fact) -> Bool {
  match @squares[fact.cell] {
    :filled(digit) => (fact.kind is :placed) == (digit == fact.digit)
    :penciled(marks) => fact.kind is :ruled_out and not marks.has(fact.digit)
    :blank => fact.kind is :ruled_out and @is_in_peer(fact.cell, fact.digit)
  }
}

fn Grid.is_in_peer(self, cell: Cell, digit: Digit) -> Bool {
  any other in 0..81 {
    @squares[other] is :filled(found) and found == digit and are_peers(cell, Cell(other))
  }
}

// A mistake is a wrong digit, or marks that leave out the right one.
pub fn Grid.is_wrong_at(self, puzzle: Puzzle, cell: Cell) -> Bool {
  match @squares[cell] {
    :filled(digit) => digit != puzzle.solution[cell]
    :penciled(marks) => not marks.has(puzzle.solution[cell])
    :blank => false
  }
}

pub type Status = mistake | in_progress | solved

pub fn Grid.status(self, puzzle: Puzzle) -> Status {
  // A solver is told of a mistake exactly when their grid holds something that's false.
  claim (result is :mistake) == any fact: Fact { @holds(fact) and not puzzle.is_true(fact) }
  claim (result is :solved)
    == every cell in 0..81 { @squares[cell] == :filled(puzzle.solution[cell]) }

  for cell in 0..81 {
    if @is_wrong_at(puzzle, Cell(cell)) {
      // Either kind of mistake rules out the right digit.
      prove @holds(Fact { cell: Cell(cell), kind: :ruled_out, digit: puzzle.solution[cell] })
      return :mistake
    }
  }

  prove every fact: Fact {
    if @holds(fact) { puzzle.is_true(fact) }
  }

  if @squares.all(square => square is :filled(_)) { :solved } else { :in_progress }
}

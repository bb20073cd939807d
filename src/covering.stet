// What a guided puzzle shows at each level, in a feed or a look back. Nothing here reads a row or
// knows who is asking.
import json { Json }
import ./state { PostedTip }
import ./sudoku/cells { box_of, CellName }
import ./sudoku/facts { Fact }
import ./sudoku/hints { Hint, Level }

// What a level gives away of a conclusion.
data Clue { box: Int? = none, cell: CellName? = none, fact: Fact? = none }

fn Clue.new(conclusion: Fact, level: Level) -> Clue {
  (box, cell) = (box_of(conclusion.cell) + 1, CellName { cell: conclusion.cell })
  match level {
    0 => Clue {}
    1 => Clue { box }
    2 => Clue { box, cell }
    3 => Clue { box, cell, fact: conclusion }
  }
}

// The part of a tip that a feed shows to one reader.
pub data VisibleTip {
  level: Level? = none,
  box: Int? = none,
  cell: CellName? = none,
  premises: List<Fact>? = none,
  conclusion: Fact? = none,
  text: Text? = none,
}

pub VisibleTip is Json

pub fn whole_tip(posted: PostedTip) -> VisibleTip {
  VisibleTip { premises: posted.tip.premises, conclusion: posted.tip.conclusion, text: posted.text }
}

// A tip's premises come with its cell, and its text with its conclusion.
pub fn covered_tip(posted: PostedTip, level: Level) -> VisibleTip {
  Clue { box, cell, fact } = Clue(posted.tip.conclusion, level)
  VisibleTip {
    level,
    box,
    cell,
    premises: if cell is none { none } else { posted.tip.premises },
    conclusion: fact,
    text: if fact is none { none } else { posted.text },
  }
}

// The part of a hint that's shown to the reader who opened it.
pub data VisibleHint { level: Level, box: Int?, cell: CellName?, fact: Fact?, opened_at: Moment }
pub VisibleHint is Json

// `shown_level` is above the hint's own for a reader who may see more than they opened.
pub fn covered_hint(conclusion: Fact, hint: Hint, shown_level: Level) -> VisibleHint {
  Clue { box, cell, fact } = Clue(conclusion, shown_level)
  VisibleHint { level: hint.level, box, cell, fact, opened_at: hint.opened_at }
}

// How far a reader has opened the tips of a guided puzzle.
import ./facts { Fact }

pub const top_level = 3

pub type Level = Int where 0 <= it <= top_level

// `opened_at` is the time of the first opening.
pub data Hint { level: Level, opened_at: Moment }

// A level belongs to a conclusion, and so outlasts any tip. They're in the order that they were
// first opened, which their times can't give, since those may tie or go back.
pub data Hints { by_conclusion: Map<Fact, Hint> = Map() }

pub fn Hints.level_of(self, conclusion: Fact) -> Level {
  @by_conclusion.get(conclusion)?.level else 0
}

// A reader's `hints_used`, which is the sum of their levels.
pub fn Hints.used(self) -> Int { @by_conclusion.values().sum(hint => hint.level) }

pub fn Hints.open(edit self, conclusion: Fact, now: Moment) {
  claim every fact: Fact {
    was = (old self).level_of(fact)
    @level_of(fact) == if fact == conclusion { min(was + 1, 3) } else { was }
  }

  edit hint = @by_conclusion.get_or_insert(conclusion, Hint { level: 0, opened_at: now })
  if hint.level < top_level { hint.level += 1 }
}

// Whether each level is what it was earlier, or one more.
pub fn Hints.can_follow(self, earlier: Hints) -> Bool {
  claim result == every fact: Fact { 0 <= @level_of(fact) - earlier.level_of(fact) <= 1 }

  earlier.by_conclusion.all((fact, hint) => hint.level <= @level_of(fact))
    and @by_conclusion.all((fact, hint) => hint.level <= earlier.level_of(fact) + 1)
}

// `revealed` is how many of the `solvers` who opened a fact reached the top level.
pub data HintedFact { fact: Fact, solvers: Int = 0, revealed: Int = 0 }

// Returns each fact that any of these solvers has opened, with those that needed the most help
// first.
pub fn hinted_facts(everyones: [Hints]) -> List<HintedFact> {
  var counts = Map<Fact, HintedFact>()
  for hints in everyones {
    for fact, hint in hints.by_conclusion {
      edit count = counts.get_or_insert(fact, HintedFact { fact })
      count.solvers += 1
      if hint.level == top_level { count.revealed += 1 }
    }
  }

  counts.values().sorted_by(it => (-it.solvers, -it.revealed, it.fact.cell, it.fact.digit))
}

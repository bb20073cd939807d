// What stands between a grid and a tip: the premises that it lacks, or a conclusion that it has.
// The feed and the stall report both go by this.
import ./facts { Fact }
import ./known { Known }
import ./tip { Tip }

pub data Gap { missing: List<Fact>, conclusion: Fact, is_spent: Bool }

pub fn Gap.new(tip: Tip, known: Known) -> Gap {
  Gap {
    missing: tip.premises.filter(premise => not known.has(premise)),
    conclusion: tip.conclusion,
    is_spent: known.has(tip.conclusion),
  }
}

pub fn Gap.is_ready(self) -> Bool { not @is_spent and @missing.is_empty() }

// Whether the tip isn't usable now, and will be once `step` is written in.
pub fn Gap.is_unlocked_by(self, step: Fact) -> Bool {
  not @is_spent
    and not @missing.is_empty()
    and @missing.all(premise => step.implies(premise))
    and not step.implies(@conclusion)
}

// The outline of a proof, which is a tree of cases.
import ./conditions { Condition, Fact }

// The case at the top of an outline stands for the whole proof, and its condition is what the
// theorem assumes. `is_marked` says that the author has marked the case as proved. That only counts
// for a case that has no cases of its own.
pub data Case {
  key id: Int = 0,
  condition: Condition,
  reasoning: Text = "",
  is_marked: Bool = false,
  cases: List<Case> = [],
}

// Every fact in this case's condition, and in those below it.
pub fn Case.facts(self) -> List<Fact> { @condition.facts() + @facts_below() }

pub fn Case.facts_below(self) -> List<Fact> { @cases.flat_map(child => child.facts()) }

pub fn Case.variables(self) -> List<Char> { conditions.variables_of(@facts()) }

// The conditions that the page offers to write for its user.
import ./conditions { Condition, Point }
import ./regions { Region }
import ./reports { admits }
import ./search { TooHard }
import ./splits
import ./wording

// A longer draft is no use to a reader, and freezes the page while it's worded.
const max_alternatives = 50

pub fn admitted(assumptions: [Condition]) -> Region {
  claim if succeeds {
    every point: Point { result.has(point) == admits(assumptions, point) }
  }

  var region = regions.everything()
  for condition in assumptions { region = region.within(condition) }

  region
}

// A case that covers all that the branches miss, and overlaps none of them. It's none if they miss
// nothing.
pub fn remaining_case(assumptions: [Condition], branches: [Condition]) -> Condition? {
  claim if succeeds {
    every point: Point {
      if admits(assumptions, point) {
        (result is some(draft) and draft.holds(point)) == not branches.any(it => it.holds(point))
      }
    }
  }

  claim if succeeds and result is some(draft) { draft.clauses.size <= max_alternatives }

  allowed = admitted(assumptions)
  gap = splits.gap(allowed, branches)
  if gap.is_empty() { return none }
  wording.describe(gap, allowed, max_alternatives)
}

// What's left of a case once another's integers are taken out of it, or none if nothing is.
pub fn trimmed(assumptions: [Condition], case: Condition, other: Condition) -> Condition? {
  claim if succeeds {
    every point: Point {
      if admits(assumptions, point) {
        (result is some(rest) and rest.holds(point))
          == (case.holds(point) and not other.holds(point))
      }
    }
  }

  claim if succeeds and result is some(draft) { draft.clauses.size <= max_alternatives }

  allowed = admitted(assumptions)
  rest = allowed.within(case).outside(other)
  if rest.is_empty() { return none }
  wording.describe(rest, allowed, max_alternatives)
}

// Given assumptions that no integers satisfy, leaves out those that aren't to blame.
pub fn conflict(assumptions: [Condition]) -> List<Condition> {
  claim every point: Point { admits(assumptions, point) or not admits(result, point) }

  var blamed = assumptions.list()
  for at in reverse 0..assumptions.size {
    var fewer = copy blamed
    _ = fewer.remove(at)
    is_still_impossible = admitted(fewer).is_empty() catch TooHard {} { false }
    if is_still_impossible { blamed = fewer }
  }

  blamed
}

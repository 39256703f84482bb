// Follows one choice of integers down an outline. It only evaluates conditions, so it's a second
// opinion on the review.
import ./cases { Case }
import ./conditions { Point }

// These are ids. `visited` has every case that the integers satisfy along with all those above it.
// `ends` has those that aren't split, and `gaps` those whose cases all turn the integers away.
pub data Trace { visited: List<Int> = [], ends: List<Int> = [], gaps: List<Int> = [] }

pub fn trace(root: Case, point: Point) -> Trace {
  var found = Trace {}
  if root.condition.holds(point) { visit(edit found, root, point) }
  found
}

fn visit(edit found: Trace, case: Case, point: Point) {
  found.visited.push(case.id)
  if case.cases.is_empty() { return found.ends.push(case.id) }

  var is_covered = false
  for child in case.cases {
    if not child.condition.holds(point) { continue }
    is_covered = true
    visit(edit found, child, point)
  }

  if not is_covered { found.gaps.push(case.id) }
}

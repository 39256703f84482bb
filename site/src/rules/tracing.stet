// Follows one choice of integers down an outline. It only evaluates conditions, so it's a second
// opinion on the review.
import ./cases { Case, lands, slips }
import ./conditions { Point }

// These are ids. `visited` has every case that the integers satisfy along with all those above it.
// `ends` has those that aren't split, and `gaps` those whose cases all turn the integers away.
pub data Trace { visited: List<Int> = [], ends: List<Int> = [], gaps: List<Int> = [] }

pub fn trace(root: Case, point: Point) -> Trace {
  // The map and the verdict agree about which integers are missed.
  claim result.gaps.is_empty() == not slips(root, point)
  claim result.ends.is_empty() == not (lands(root, point, true) or lands(root, point, false))
  claim result.visited.is_empty() == not root.condition.holds(point)

  var found = Trace {}
  if root.condition.holds(point) { visit(edit found, root, point) }
  found
}

fn visit(edit found: Trace, case: Case, point: Point) {
  proved require case.condition.holds(point)
  claim found.gaps.is_empty() == ((old found).gaps.is_empty() and not slips(case, point))
  claim found.ends.is_empty()
    == ((old found).ends.is_empty() and not (lands(case, point, true) or lands(case, point, false)))
  claim not found.visited.is_empty()

  found.visited.push(case.id)
  if case.cases.is_empty() { return found.ends.push(case.id) }

  var is_covered = false
  for child in case.cases {
    if not child.condition.holds(point) { continue }
    is_covered = true
    visit(edit found, child, point)
  }

  if not is_covered { found.gaps.push(case.id) }
}

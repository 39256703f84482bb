// A mark vouches for the integers that its case had when the mark was made. So when a condition
// changes, any case that gains integers loses its mark.
import ./cases { Case, lands }
import ./conditions { Condition, Point }
import ./drafts
import ./regions { Region }
import ./reports { admits }
import ./search { TooHard }

// Apart from the top condition, the outlines are the same, except that some marks may have gone.
pub spec fn only_unmarks(before: Case, after: Case) -> Bool {
  after.id == before.id
    and after.reasoning == before.reasoning
    and (before.is_marked or not after.is_marked)
    and after.cases.size == before.cases.size
    and every at in 0..before.cases.size {
      after.cases[at].condition == before.cases[at].condition
        and only_unmarks(before.cases[at], after.cases[at])
    }
}

// Each case that has lost its mark is now reached by integers that the condition `replaced` kept
// out.
pub spec fn were_outgrown(
  before: Case,
  after: Case,
  above: [Condition],
  replaced: Condition,
) -> Bool {
  assumptions = above + [after.condition]
  has_gained = any point: Point { admits(assumptions, point) and not replaced.holds(point) }

  (if before.is_marked and not after.is_marked { has_gained })
    and every at in 0..min(before.cases.size, after.cases.size) {
      were_outgrown(before.cases[at], after.cases[at], assumptions, replaced)
    }
}

// Gives a case another condition. `above` has the conditions that it inherits.
pub fn with_condition(case: Case, above: [Condition], condition: Condition) -> Case {
  claim result.condition == condition and only_unmarks(case, result)
  claim if condition == case.condition { result == case }

  // No integers come to count as proved that weren't before.
  claim every point: Point {
    if admits(above, point) and lands(result, point, true) { lands(case, point, true) }
  }

  gained = drafts.admitted(above).outside(case.condition) catch TooHard {} { regions.everything() }
  unmarked_within(Case { ..copy case, condition }, gained)
}

fn unmarked_within(case: Case, gained: Region) -> Case {
  claim result.condition == case.condition and only_unmarks(case, result)
  claim every point: Point {
    if lands(result, point, true) { lands(case, point, true) and not gained.has(point) }
  }

  reaching = gained.within(case.condition) catch TooHard {} { gained }
  var cases = List<Case>()
  for child in case.cases { cases.push(unmarked_within(child, reaching)) }

  Case { ..case, is_marked: case.is_marked and reaching.is_empty(), cases }
}

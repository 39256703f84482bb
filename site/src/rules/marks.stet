// A mark vouches for the integers that its case had when the mark was made. So when a condition
// changes, any case that gains integers loses its mark.
import ./cases { Case, lands }
import ./conditions { Condition, Point }
import ./drafts
import ./regions { Region }
import ./reports { admits }
import ./search { TooHard }

// Gives a case another condition. `above` has the conditions that it inherits.
pub fn with_condition(case: Case, above: [Condition], condition: Condition) -> Case {
  claim result.condition == condition

  // No integers come to count as proved that weren't before.
  claim every point: Point {
    if admits(above, point) and lands(result, point, true) { lands(case, point, true) }
  }

  gained = drafts.admitted(above).outside(case.condition) catch TooHard {} { regions.everything() }
  unmarked_within(Case { ..copy case, condition }, gained)
}

fn unmarked_within(case: Case, gained: Region) -> Case {
  claim result.condition == case.condition
  claim every point: Point {
    if lands(result, point, true) { lands(case, point, true) and not gained.has(point) }
  }

  reaching = gained.within(case.condition) catch TooHard {} { gained }
  var cases = List<Case>()
  for child in case.cases { cases.push(unmarked_within(child, reaching)) }

  Case { ..case, is_marked: case.is_marked and reaching.is_empty(), cases }
}

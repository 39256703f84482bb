// Reorders a parent's splits so that another variable is considered first.
import ./cases { Case, lands }
import ./conditions { Condition, Point }
import ./drafts
import ./regions { Region }
import ./regrouping
import ./reports { admits }

// The variables that could be brought to the front.
pub fn choices(parent: Case) -> List<Char> {
  below = conditions.variables_of(parent.facts_below())
  if below.size < 2 { return [] }
  first = conditions.variables_of(parent.cases.flat_map(case => case.condition.facts()))
  below.filter(variable => first != [variable])
}

// `above` has the conditions that the parent inherits. The result is none if the new outline would
// change which integers are proved, unproved or missed.
pub fn split_first_on(parent: Case, above: [Condition], variable: Char) -> Case? {
  claim if succeeds and result is some(reordered) {
    every point: Point {
      if admits(above, point) {
        lands(reordered, point, true) == lands(parent, point, true)
          and lands(reordered, point, false) == lands(parent, point, false)
      }
    }
  }

  inherited = drafts.admitted(above)
  reordered = regrouping.regroup(parent, inherited.within(parent.condition), variable)
  if not landing(reordered, inherited, true).equals(landing(parent, inherited, true)) {
    return none
  }

  if not landing(reordered, inherited, false).equals(landing(parent, inherited, false)) {
    return none
  }

  reordered
}

// The inherited points that end up in a case with this mark.
fn landing(case: Case, inherited: Region, is_marked: Bool) -> Region {
  claim if succeeds {
    every point: Point {
      result.has(point) == (inherited.has(point) and lands(case, point, is_marked))
    }
  }

  allowed = inherited.within(case.condition)
  if case.cases.is_empty() and case.is_marked == is_marked { return allowed }
  var found = regions.nothing()
  for at, child in case.cases {
    invariant every point: Point {
      found.has(point)
        == (allowed.has(point) and any done in 0..at { lands(case.cases[done], point, is_marked) })
    }

    found.add_all(landing(child, allowed, is_marked))
  }

  found
}

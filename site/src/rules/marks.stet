// A mark vouches for the integers that its case had when the mark was made. So when a condition
// changes, any case that gains integers loses its mark, and a copy isn't marked where it has
// integers that weren't proved.
import ./budgets { TooHard }
import ./cases { Case, lands }
import ./conditions { Condition, Point, admits }
import ./regions { Region }

// Apart from the top condition, the outlines are the same, except that some marks may have gone.
pub spec fn only_unmarks(before: Case, after: Case) -> Bool {
  after.id == before.id
    and after.reasoning == before.reasoning
    and (before.is_marked or not after.is_marked)
    and after.cases.size == before.cases.size
    and every at in 0..before.cases.size {
      after.cases[at].condition == before.cases[at].condition
        and only_unmarks(before.cases[at], after.cases[at])
    }
}

proof fn only_unmarks_itself(case: Case) {
  claim only_unmarks(case, case)

  prove every child in case.cases { only_unmarks(child, child) } by { only_unmarks_itself(child) }
}

// Each case that has lost its mark is now reached by integers that the condition `replaced` kept
// out.
pub spec fn were_outgrown(
  before: Case,
  after: Case,
  above: [Condition],
  replaced: Condition,
) -> Bool {
  assumptions = above + [after.condition]
  has_gained = any point: Point { admits(assumptions, point) and not replaced.holds(point) }

  (if before.is_marked and not after.is_marked { has_gained })
    and every at in 0..min(before.cases.size, after.cases.size) {
      were_outgrown(before.cases[at], after.cases[at], assumptions, replaced)
    }
}

// Gives a case another condition. `above` has the conditions that it inherits.
pub fn with_condition(case: Case, above: [Condition], condition: Condition) -> Case {
  claim result.condition == condition and only_unmarks(case, result)
  claim if condition == case.condition { result == case }

  // No integers come to count as proved that weren't before.
  claim every point: Point {
    if admits(above, point) and lands(result, point, true) { lands(case, point, true) }
  }

  if condition == case.condition {
    proof only_unmarks_itself(case)
    return case
  }

  gained = kept_out(above, case.condition) else regions.everything()
  unmarked_within(Case { ..copy case, condition }, gained)
}

// The inherited points that the condition turns away, or none if that's too hard to work out.
fn kept_out(above: [Condition], condition: Condition) -> Region? {
  var budget = budgets.unlimited()
  regions.admitted(above, edit budget).outside(condition, edit budget) catch TooHard {} { none }
}

// Takes the marks from a case that's about to join the outline `root`, wherever they would make
// integers count as proved that don't yet. `above` has the conditions that it will inherit.
pub fn unmarked_where_new(case: Case, above: [Condition], root: Case) -> Case {
  claim result.condition == case.condition and only_unmarks(case, result)
  claim every point: Point {
    if admits(above, point) and lands(result, point, true) { lands(root, point, true) }
  }

  if not has_mark(case) {
    proof only_unmarks_itself(case)
    return case
  }

  var budget = budgets.unlimited()
  reaching = regions.admitted(above + [case.condition], edit budget) catch TooHard {} {
    regions.everything()
  }

  unmarked_within(case, unproved(root, reaching))
}

fn has_mark(case: Case) -> Bool {
  claim every point: Point { result or not lands(case, point, true) }

  case.is_marked or case.cases.any(child => has_mark(child))
}

// The region without the points that reach a mark in this case. They stay if it's too hard to take
// them out, which can only cost a mark.
fn unproved(case: Case, region: Region) -> Region {
  claim every point: Point {
    if region.has(point) and not lands(case, point, true) { result.has(point) }
  }

  if not has_mark(case) { return region }
  var budget = budgets.unlimited()
  {
    var rest = region.outside(case.condition, edit budget)
    if case.cases.is_empty() { return rest }
    var inside = region.within(case.condition, edit budget)
    for child in case.cases {
      invariant every point: Point {
        if region.has(point) and case.condition.holds(point) and not lands(case, point, true) {
          inside.has(point)
        }
      }

      inside = unproved(child, inside)
    }

    rest.add_all(inside, edit budget)
    rest
  } catch TooHard {} {
    region
  }
}

fn unmarked_within(case: Case, gained: Region) -> Case {
  claim result.condition == case.condition and only_unmarks(case, result)
  claim every point: Point {
    if lands(result, point, true) { lands(case, point, true) and not gained.has(point) }
  }

  var budget = budgets.unlimited()
  reaching = gained.within(case.condition, edit budget) catch TooHard {} { gained }
  var cases = List<Case>()
  for child in case.cases { cases.push(unmarked_within(child, reaching)) }

  Case { ..case, is_marked: case.is_marked and reaching.is_empty(), cases }
}

// Marks also go when a change is too hard to work out, and then this is false.
pub fn is_surely_outgrown(before: Case, above: [Condition], after: Case) -> Bool {
  claim if result { were_outgrown(before, after, above, before.condition) }

  reaches_lost_marks(before, after, kept_out(above, before.condition), above, before.condition)
}

fn reaches_lost_marks(
  before: Case,
  after: Case,
  gained: Region?,
  above: [Condition],
  replaced: Condition,
) -> Bool {
  proved require if gained is some(known) {
    every point: Point {
      known.has(point) == (admits(above, point) and not replaced.holds(point))
    }
  }

  claim if result { were_outgrown(before, after, above, replaced) }

  var budget = budgets.unlimited()
  reaching = regions.try_within(gained, after.condition, edit budget)
  if before.is_marked and not after.is_marked and reaching?.example() is none { return false }
  assumptions = above + [after.condition]
  for at in 0..min(before.cases.size, after.cases.size) {
    if not reaches_lost_marks(before.cases[at], after.cases[at], reaching, assumptions, replaced) {
      return false
    }
  }

  true
}

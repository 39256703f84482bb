// The conditions that the page offers to write for its user.
import ./budgets { Budget, TooHard }
import ./conditions { Condition, Point, admits }
import ./regions { Region }
import ./wording

// A longer draft is no use to a reader, and freezes the page while it's worded.
const max_alternatives = 50

// The page is frozen until a draft is found or given up on. This many steps take about a second.
const max_steps = 100_000_000

// More pieces seldom come down to so few alternatives, so they aren't worth that wait.
const max_pieces = 500

// A case that covers all that the branches miss, and overlaps none of them. It's none if they miss
// nothing.
pub fn remaining_case(assumptions: [Condition], branches: [Condition]) -> Condition? {
  claim if succeeds {
    every point: Point {
      if admits(assumptions, point) {
        (result is some(draft) and draft.holds(point)) == not branches.any(it => it.holds(point))
      }
    }
  }

  claim if succeeds and result is some(draft) { draft.clauses.size <= max_alternatives }
  claim never uses budgets.unlimited

  var budget = budgets.of(max_steps)
  allowed = regions.admitted(assumptions, edit budget)
  covered = Condition { clauses: branches.flat_map(branch => branch.clauses) }
  gap = allowed.outside(covered, edit budget)
  if gap.is_empty() { return none }
  worded(gap, allowed, edit budget)
}

// What's left of a case once another's integers are taken out of it, or none if nothing is.
pub fn trimmed(assumptions: [Condition], case: Condition, other: Condition) -> Condition? {
  claim if succeeds {
    every point: Point {
      if admits(assumptions, point) {
        (result is some(rest) and rest.holds(point))
          == (case.holds(point) and not other.holds(point))
      }
    }
  }

  claim if succeeds and result is some(draft) { draft.clauses.size <= max_alternatives }
  claim never uses budgets.unlimited

  var budget = budgets.of(max_steps)
  allowed = regions.admitted(assumptions, edit budget)
  rest = allowed.within(case, edit budget).outside(other, edit budget)
  if rest.is_empty() { return none }
  worded(rest, allowed, edit budget)
}

fn worded(target: Region, allowed: Region, edit budget: Budget) -> Condition {
  if target.blocks.size > max_pieces { fail TooHard {} }
  wording.describe(target, allowed, max_alternatives, edit budget)
}

// Given assumptions that no integers satisfy, leaves out those that aren't to blame.
pub fn conflict(assumptions: [Condition]) -> List<Condition> {
  claim every point: Point { admits(assumptions, point) or not admits(result, point) }

  var budget = budgets.unlimited()
  var blamed = assumptions.list()
  for at in reverse 0..assumptions.size {
    var fewer = copy blamed
    _ = fewer.remove(at)
    is_still_impossible = regions.admitted(fewer, edit budget).is_empty() catch TooHard {} { false }
    if is_still_impossible { blamed = fewer }
  }

  blamed
}

// Finds integers for facts that tie variables together, or shows that there are none.
//
// It starts with just the facts' bounds. If the point that meets those is ruled out by a ≠, it
// looks on each side of that value.
import ./bounds { Bound, are_met }
import ./conditions { Fact, Point, Term, all_hold }
import ./search { TooHard }

// A search always goes on to the end if it has no more variables than this.
const always_solved = 5

// Any other is given up after this many tries.
const max_tries = 2000

data Puzzle { facts: [Fact], variables: List<Char>, start: Point }

// `start` already satisfies any facts that aren't tied to this variable, and keeps its values for
// them.
pub fn solve(facts: [Fact], variable: Char, start: Point) -> Point? {
  claim if succeeds and result is some(point) { all_hold(facts, point) }
  claim if succeeds and result is none {
    every point: Point { not all_hold(facts, point) }
  }

  variables = tied_to(facts, variable)
  tied = facts.filter(fact => variables.has(fact.term.first()))
  var tries_left: Int? = if variables.size <= always_solved { none } else { max_tries }
  Puzzle { facts, variables, start: copy start }.explore(
    tied.flat_map(bounds.set_by),
    edit tries_left,
  )
}

// The variable, and all that a chain of relations leads to from it.
fn tied_to(facts: [Fact], variable: Char) -> List<Char> {
  var found: List<Char> = [variable], at = 0
  while found.get(at) is some(known) {
    for fact in facts {
      second = fact.term.second() else continue
      if fact.term.first() == known and not found.has(second) { found.push(second) }
      if second == known and not found.has(fact.term.first()) { found.push(fact.term.first()) }
    }

    at += 1
  }

  found.sorted()
}

fn spend(edit tries_left: Int?) {
  left = tries_left else return
  if left == 0 { fail TooHard {} }
  tries_left = left - 1
}

// Looks only among the points that meet these bounds.
fn Puzzle.explore(self, limits: [Bound], edit tries_left: Int?) -> Point? {
  claim if succeeds and result is some(point) { all_hold(@facts, point) }
  claim if succeeds and result is none {
    every point: Point { not (all_hold(@facts, point) and are_met(limits, point)) }
  }

  spend(edit tries_left)
  var point = copy @start
  if not bounds.solve(limits, @variables, edit point) { return none }

  // The latest fact is the likeliest to leave no solution, and finding that first saves work.
  broken = @facts.last_where(fact => not fact.holds(point)) else return point
  match broken.rule {
    :compare(:unequal, hole) => {
      (nearer, further) = sides_of(@facts, broken.term, hole)
      if @explore(limits + [nearer], edit tries_left) is some(found) { return found }
      @explore(limits + [further], edit tries_left)
    }
    :compare(_, _) => panic("the point meets every bound")
    else => fail TooHard {}
  }
}

// The bounds on each side of a run of values that are ruled out for the term, one of which is
// `hole`. The side that's nearer to zero comes first.
fn sides_of(facts: [Fact], term: Term, hole: Int) -> (Bound, Bound) {
  claim every point: Point {
    if all_hold(facts, point) {
      bounds.is_met(result.0, point) or bounds.is_met(result.1, point)
    }
  }

  var below = hole, above = hole
  while is_hole(facts, term, below) { below -= 1 }
  while is_hole(facts, term, above) { above += 1 }
  (lower, upper) = (bounds.at_most(term, below), bounds.at_least(term, above))

  // Where it's a tie, this makes the example positive.
  is_lower_first = -below < above or (-below == above and term is :difference(_, _))
  if is_lower_first { (lower, upper) } else { (upper, lower) }
}

fn is_hole(facts: [Fact], term: Term, value: Int) -> Bool {
  facts.any(fact => fact.rule is :compare(:unequal, hole) and hole == value and fact.term == term)
}

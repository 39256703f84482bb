// Finds integers for facts that tie variables together, or shows that there are none.
//
// It starts with just the facts' bounds. If the point that meets those is ruled out by a ≠, it
// looks on each side of that value. If it has a wrong remainder, it tries each remainder that one
// of the variables can have.
import ./bounds { Bound, are_met }
import ./budgets { Budget, TooHard }
import ./conditions { Fact, Point, Term, all_hold }
import ./grids { Grid, is_on }
import ./search

// These searches always go on to the end. The period is 1 if there are no remainders.
fn is_always_solved(variable_count: Int, period: Int) -> Bool {
  if period == 1 { variable_count <= 5 } else { variable_count <= 3 and period <= 12 }
}

// Any other is given up after this many tries.
const max_tries = 3000

// Each try gets slower with more variables, and one edit may need thousands of searches.
const max_tied = 12

// A try goes through the facts about this often, to check them against the grid and then the point.
const passes_per_try = 4

// The search has a budget of its own, in `tries`, unless it's always solved. So a search that's too
// long is given up at the same try, even if its caller's budget has no limit.
data Puzzle { facts: [Fact], variables: List<Char>, start: Point, tries: Budget? }

// `start` already satisfies any facts that aren't tied to this variable, and keeps its values for
// them.
pub fn solve(facts: [Fact], variable: Char, start: Point, edit budget: Budget) -> Point? {
  claim if succeeds and result is some(point) { all_hold(facts, point) }
  claim if succeeds and result is none {
    every point: Point { not all_hold(facts, point) }
  }

  variables = tied_to(facts, variable)
  if variables.size > max_tied { fail TooHard {} }
  tied = facts.filter(fact => variables.has(fact.term.first()))
  period = search.period_of(tied.map(fact => fact.rule))
  tries: Budget? = if is_always_solved(variables.size, period) {
    none
  } else {
    budgets.of(max_tries)
  }

  var puzzle = Puzzle { facts, variables, start: copy start, tries }
  puzzle.explore(tied.flat_map(bounds.set_by), Grid { period }, edit budget)
}

// The variable, and all that a chain of relations leads to from it.
fn tied_to(facts: [Fact], variable: Char) -> List<Char> {
  var found: List<Char> = [variable], at = 0
  while found.get(at) is some(known) {
    for fact in facts {
      second = fact.term.second() else continue
      if fact.term.first() == known and not found.has(second) { found.push(second) }
      if second == known and not found.has(fact.term.first()) { found.push(fact.term.first()) }
    }

    at += 1
  }

  found.sorted()
}

// Looks only among the points of the grid that meet these bounds.
fn Puzzle.explore(edit self, limits: [Bound], grid: Grid, edit budget: Budget) -> Point? {
  claim identical(@facts, old @facts)
  claim if succeeds and result is some(point) { all_hold(@facts, point) }
  claim if succeeds and result is none {
    every point: Point { not is_solution(@facts, limits, grid, point) }
  }

  if edit @tries is some(tries) { tries.spend(1) }
  budget.spend_on(@facts, times: passes_per_try)
  if @facts.any(fact => grid.rules_out(fact)) { return none }
  budget.spend(bounds.steps_to_solve(limits, @variables))
  var found = copy @start
  order = copy grid.pinned + @variables.filter(variable => not grid.pinned.has(variable))
  if not bounds.solve(limits, grid, order, edit found) { return none }

  // The latest fact is the likeliest to leave no solution, and finding that first saves work.
  broken = @facts.last_where(fact => not fact.holds(found)) else return found
  if broken.rule is :compare(:unequal, hole) {
    (nearer, further) = sides_of(@facts, broken.term, hole)
    if @explore(bounds.tightened(limits, nearer), grid, edit budget) is some(point) { return point }

    return @explore(bounds.tightened(limits, further), grid, edit budget)
  }

  // The point meets every bound and has the grid's remainders, so there's always a variable to pin.
  // But only tests say so, and if they missed a slip, "undecided" would still be true.
  variable = conditions.variables_of([copy broken]).first_where(it => not grid.pinned.has(it))
    else fail TooHard {}
  from = found.at(variable)
  for step in 0..grid.period {
    // No solution has one of the remainders that have been tried.
    invariant every point: Point {
      if is_solution(@facts, limits, grid, point) {
        grids.steps_outward(from, point.at(variable), grid.period) >= step
      }
    }

    finer = grid.pinning(variable, from, step)
    if @explore(limits, finer, edit budget) is some(point) { return point }
  }

  none
}

spec fn is_solution(facts: [Fact], limits: [Bound], grid: Grid, point: Point) -> Bool {
  all_hold(facts, point) and are_met(limits, point) and is_on(grid, point)
}

// The bounds on each side of a run of values that are ruled out for the term, one of which is
// `hole`. The side that's nearer to zero comes first.
fn sides_of(facts: [Fact], term: Term, hole: Int) -> (Bound, Bound) {
  claim every point: Point {
    if all_hold(facts, point) {
      bounds.is_met(result.0, point) or bounds.is_met(result.1, point)
    }
  }

  var below = hole, above = hole
  while is_hole(facts, term, below) { below -= 1 }
  while is_hole(facts, term, above) { above += 1 }
  (lower, upper) = (bounds.at_most(term, below), bounds.at_least(term, above))

  // Where it's a tie, this makes the example positive.
  is_lower_first = -below < above or (-below == above and term is :difference(_, _))
  if is_lower_first { (lower, upper) } else { (upper, lower) }
}

fn is_hole(facts: [Fact], term: Term, value: Int) -> Bool {
  facts.any(fact => fact.rule is :compare(:unequal, hole) and hole == value and fact.term == term)
}

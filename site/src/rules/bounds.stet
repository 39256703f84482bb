// Finds integers that meet bounds such as a − b ≤ 2 and −a − b ≤ 0, or shows that there are none.
//
// Variables are taken out one at a time, by adding each upper bound on one to each lower bound.
// No variable has a multiplier, so what's left has a solution in integers just when the whole has.
// That's still so on a grid, if its pinned variables go last and their bounds are rounded to it.
import ./budgets
import ./conditions { Fact, Point, Term }
import ./grids { Grid, is_on }

// What it costs to look at two bounds, and perhaps add them.
const steps_per_pair = 3

type Part = nothing | plus(Char) | minus(Char)

// The two parts add up to `most` or less.
pub type Bound { one: Part, other: Part, most: Int }

spec fn value_of(part: Part, point: Point) -> Int {
  match part {
    :nothing => 0
    :plus(variable) => point.at(variable)
    :minus(variable) => -point.at(variable)
  }
}

pub spec fn is_met(bound: Bound, point: Point) -> Bool {
  value_of(bound.one, point) + value_of(bound.other, point) <= bound.most
}

pub spec fn are_met(bounds: [Bound], point: Point) -> Bool {
  every bound in bounds { is_met(bound, point) }
}

fn Part.negated(self) -> Part {
  match self {
    :nothing => :nothing
    :plus(variable) => :minus(variable)
    :minus(variable) => :plus(variable)
  }
}

pub fn at_most(term: Term, most: Int) -> Bound {
  claim every point: Point { is_met(result, point) == (term.at(point) <= most) }

  match term {
    :alone(variable) => Bound { one: :plus(variable), other: :nothing, most }
    :sum(one, other) => Bound { one: :plus(one), other: :plus(other), most }
    :difference(one, other) => Bound { one: :plus(one), other: :minus(other), most }
  }
}

pub fn at_least(term: Term, least: Int) -> Bound {
  claim every point: Point { is_met(result, point) == (term.at(point) >= least) }

  upper = at_most(term, least)
  Bound { one: upper.one.negated(), other: upper.other.negated(), most: -least }
}

// A remainder or a ≠ sets no bound.
pub fn set_by(fact: Fact) -> List<Bound> {
  claim every point: Point { not fact.holds(point) or are_met(result, point) }

  match fact.rule {
    :compare(:less, constant) => [at_most(fact.term, constant - 1)]
    :compare(:at_most, constant) => [at_most(fact.term, constant)]
    :compare(:equal, constant) => [at_most(fact.term, constant), at_least(fact.term, constant)]
    :compare(:at_least, constant) => [at_least(fact.term, constant)]
    :compare(:greater, constant) => [at_least(fact.term, constant + 1)]
    else => []
  }
}

// Moves the `variables` of `found` to meet the bounds, which mention no others, or returns false if
// nothing on the grid meets them. Those that are pinned have to come first. Each goes as near to
// zero as those before it allow.
pub fn solve(bounds: [Bound], grid: Grid, variables: [Char], edit found: Point) -> Bool {
  claim if not result {
    every point: Point { not (are_met(bounds, point) and is_on(grid, point)) }
  }

  [.., last] = variables else return true
  rest = without(bounds, grid, last) else return false
  if not solve(rest, grid, variables[..variables.size - 1], edit found) { return false }
  value = nearest_to_zero(bounds, grid, last, found)
  found.values[last] = value
  true
}

// What `solve` costs. It takes out each variable by going through every pair of bounds.
pub fn steps_to_solve(bounds: [Bound], variables: [Char]) -> Int {
  steps_per_pair * variables.size * (budgets.overhead + bounds.size * bounds.size)
}

// What the bounds say about the other variables, or none if they plainly can't be met.
fn without(bounds: [Bound], grid: Grid, variable: Char) -> List<Bound>? {
  claim every point: Point {
    if are_met(bounds, point) and is_on(grid, point) {
      result is some(rest) and are_met(rest, point)
    }
  }

  (up, down) = (Part.plus(variable), Part.minus(variable))
  var rest = bounds.filter(bound => bound.beside(up) is none and bound.beside(down) is none)
  for upper in bounds {
    one = upper.beside(up) else continue
    for lower in bounds {
      other = lower.beside(down) else continue
      most = upper.most_on(grid) + lower.most_on(grid)
      if one == other.negated() {
        if most < 0 { return none }
      } else if one == other {
        add(edit rest, Bound { one, other: :nothing, most: most.floor_div(2) })
      } else {
        add(edit rest, Bound { one, other, most })
      }
    }
  }

  rest
}

// The most that the parts can add up to on the grid.
fn Bound.most_on(self, grid: Grid) -> Int {
  claim every point: Point {
    if is_met(self, point) and is_on(grid, point) {
      value_of(@one, point) + value_of(@other, point) <= result
    }
  }

  if not (@one.is_settled_by(grid) and @other.is_settled_by(grid)) { return @most }
  @most - (@most - @one.at(grid.base) - @other.at(grid.base)).floor_mod(grid.period)
}

fn Part.is_settled_by(self, grid: Grid) -> Bool {
  match self {
    :nothing => true
    :plus(variable) | :minus(variable) => grid.pinned.has(variable)
  }
}

// The bound's other part, if it has this one.
fn Bound.beside(self, part: Part) -> Part? {
  if @one == part { @other } else if @other == part { @one } else { none }
}

pub fn tightened(bounds: [Bound], bound: Bound) -> List<Bound> {
  claim every point: Point {
    if are_met(bounds, point) and is_met(bound, point) { are_met(result, point) }
  }

  var tighter = bounds.list()
  add(edit tighter, bound)
  tighter
}

// Only the tightest bound on the same two parts is kept, or they would multiply at each step.
fn add(edit bounds: List<Bound>, bound: Bound) {
  claim every point: Point {
    if are_met(old bounds, point) and is_met(bound, point) { are_met(bounds, point) }
  }

  at = bounds.find_where(known => known.beside(bound.one) == bound.other)
    else return bounds.push(bound)

  if bound.most < bounds[at].most { bounds[at] = bound }
}

fn nearest_to_zero(bounds: [Bound], grid: Grid, variable: Char, point: Point) -> Int {
  var value = grid.smallest(variable)
  for bound in bounds {
    if bound.beside(:plus(variable)) is some(other) {
      value = min(value, bound.most_on(grid) - other.at(point))
    } else if bound.beside(:minus(variable)) is some(other) {
      value = max(value, other.at(point) - bound.most_on(grid))
    }
  }

  value
}

fn Part.at(self, point: Point) -> Int {
  match self {
    :nothing => 0
    :plus(variable) => point.at(variable)
    :minus(variable) => -point.at(variable)
  }
}

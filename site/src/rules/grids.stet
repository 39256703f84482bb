// The points at which some variables have given remainders.
import ./conditions { Fact, Point }
import ./search

pub type Period = Int where 1 <= it <= search.max_period

// Each pinned variable is a whole number of periods away from its value at `base`.
pub data Grid { period: Period, pinned: List<Char> = [], base: Point = Point {} }

pub spec fn is_on(grid: Grid, point: Point) -> Bool {
  every variable in grid.pinned {
    (point.at(variable) - grid.base.at(variable)) % grid.period == 0
  }
}

// How far it is from one integer to the other's remainder, going away from zero.
pub spec fn steps_outward(from: Int, to: Int, period: Period) -> Int {
  claim 0 <= result < period

  (if from < 0 { from - to } else { to - from }).floor_mod(period)
}

// Pins the variable to the remainder that's this many steps outward of `from`.
pub fn Grid.pinning(self, variable: Char, from: Int, steps: Int) -> Grid {
  claim every point: Point {
    if is_on(self, point) and steps_outward(from, point.at(variable), @period) == steps {
      is_on(result, point)
    }
  }

  base = @base.moved(variable, if from < 0 { from - steps } else { from + steps })
  Grid { period: @period, pinned: copy @pinned + [variable], base }
}

// Whether the fact is about remainders that the grid has settled, and is false all over it.
pub fn Grid.rules_out(self, fact: Fact) -> Bool {
  claim every point: Point {
    if result and is_on(self, point) { not fact.holds(point) }
  } by {
    if result and is_on(self, point) { agrees_with_base(self, fact, point) }
  }

  fact.rule is not :compare(_, _)
    and @pinned.has(fact.term.first())
    and @pinned.has(fact.term.second() else fact.term.first())
    and @period % fact.rule.divisor() == 0
    and not fact.holds(@base)
}

proof fn agrees_with_base(grid: Grid, fact: Fact, point: Point) {
  require is_on(grid, point),
    fact.rule is not :compare(_, _),
    grid.period % fact.rule.divisor() == 0
  require grid.pinned.has(fact.term.first())
  require grid.pinned.has(fact.term.second() else fact.term.first())
  claim fact.holds(point) == fact.holds(grid.base)

  leave_alike(fact.term.at(point), fact.term.at(grid.base), grid.period, fact.rule.divisor())
}

proof fn leave_alike(one: Int, other: Int, period: Int, divisor: Int) {
  require period >= 1, divisor >= 1, period % divisor == 0, (one - other) % period == 0
  claim one.floor_mod(divisor) == other.floor_mod(divisor)
}

// The value nearest to zero that the variable has on the grid.
pub fn Grid.smallest(self, variable: Char) -> Int {
  if not @pinned.has(variable) { return 0 }
  remainder = @base.at(variable).floor_mod(@period)
  if 2 * remainder <= @period { remainder } else { remainder - @period }
}

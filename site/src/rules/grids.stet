// The points at which some variables have given remainders.
import ./conditions { Fact, Point }
import ./search

pub type Period = Int where 1 <= it <= search.max_period

// Each pinned variable is a whole number of periods away from its value at `base`.
pub data Grid { period: Period, pinned: List<Char> = [], base: Point = Point {} }

pub spec fn is_on(grid: Grid, point: Point) -> Bool {
  every variable in grid.pinned {
    (point.at(variable) - grid.base.at(variable)) % grid.period == 0
  }
}

// Whether the fact is about remainders that the grid has settled, and is false all over it.
pub fn Grid.rules_out(self, fact: Fact) -> Bool {
  claim every point: Point {
    if result and is_on(self, point) { not fact.holds(point) }
  }

  fact.rule is not :compare(_, _)
    and @pinned.has(fact.term.first())
    and @pinned.has(fact.term.second() else fact.term.first())
    and @period % fact.rule.divisor() == 0
    and not fact.holds(@base)
}

// The value nearest to zero that the variable has on the grid.
pub fn Grid.smallest(self, variable: Char) -> Int {
  if not @pinned.has(variable) { return 0 }
  remainder = @base.at(variable).floor_mod(@period)
  if 2 * remainder <= @period { remainder } else { remainder - @period }
}

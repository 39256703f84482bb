// What one level of cases leaves out, and what it covers twice.
import ./budgets
import ./conditions { Condition, Point }
import ./regions { Region }

// The points that are allowed, but that satisfy none of the conditions.
pub fn gap(allowed: Region, branches: [Condition]) -> Region {
  claim if succeeds {
    every point: Point {
      result.has(point) == (allowed.has(point) and not branches.any(it => it.holds(point)))
    }
  }

  var budget = budgets.unlimited()
  var rest = allowed
  for branch in branches { rest = rest.outside(branch, edit budget) }

  rest
}

// Two conditions, by their positions, and an allowed point that satisfies both.
pub data Overlap { earlier: Size, later: Size, example: Point }

pub spec fn is_shared(branches: [Condition], earlier: Int, later: Int, point: Point) -> Bool {
  0 <= earlier < later < branches.size
    and branches[earlier].holds(point)
    and branches[later].holds(point)
}

pub spec fn lists(found: [Overlap], earlier: Int, later: Int) -> Bool {
  any it in found { it.earlier == earlier and it.later == later }
}

spec fn are_apart(allowed: Region, one: Condition, other: Condition) -> Bool {
  every point: Point {
    not (allowed.has(point) and one.holds(point) and other.holds(point))
  }
}

// Every overlap between this condition and those before `end` is listed.
spec fn lists_all(
  found: [Overlap],
  allowed: Region,
  branches: [Condition],
  later: Int,
  end: Int,
) -> Bool {
  require 0 <= end <= later < branches.size

  every earlier in 0..end {
    lists(found, earlier, later) or are_apart(allowed, branches[earlier], branches[later])
  }
}

// Returns an overlap for each pair of conditions that has one.
pub fn overlaps(allowed: Region, branches: [Condition]) -> List<Overlap> {
  claim if succeeds {
    every it in result {
      allowed.has(it.example) and is_shared(branches, it.earlier, it.later, it.example)
    }
  }

  claim if succeeds {
    every later in 0..branches.size { lists_all(result, allowed, branches, later, later) }
  }

  var budget = budgets.unlimited()
  var found = List<Overlap>()
  for later, branch in branches {
    region = allowed.within(branch, edit budget)
    for earlier in 0..later {
      invariant every done in 0..later { lists_all(found, allowed, branches, done, done) }
      invariant lists_all(found, allowed, branches, later, earlier)

      if region.within(branches[earlier], edit budget).example() is some(example) {
        found.push(Overlap { earlier, later, example })
      }
    }
  }

  found
}

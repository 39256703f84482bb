// Tries small integers one by one, for a split that's too intricate to work out. That can find a
// gap, but can never show that there's none.
import ./conditions { Condition, Point, admits }
import ./ranking

// These keep a trial to about 2,400 points. Any further variables stay at 0.
const most_varied = 7

table reach(variable_count: Int) -> Int {
  0 or 1 => 100
  2      => 20
  3      => 6
  4      => 3
  else   => 1
}

// Up to `count` small points that the assumptions admit and the branches miss.
pub fn missed(
  assumptions: [Condition],
  branches: [Condition],
  variables: [Char],
  count: Size,
) -> List<Point> {
  claim every point in result {
    admits(assumptions, point) and not branches.any(it => it.holds(point))
  }

  found = small_points(variables).filter(point => is_missed(assumptions, branches, point))
  smallest(found, variables, count)
}

pub fn is_missed(assumptions: [Condition], branches: [Condition], point: Point) -> Bool {
  claim result == (admits(assumptions, point) and not branches.any(it => it.holds(point)))

  assumptions.all(it => it.holds(point)) and not branches.any(it => it.holds(point))
}

// The last one is the smallest that varies what the others haven't.
fn smallest(take points: List<Point>, variables: [Char], count: Size) -> List<Point> {
  claim every point in result {
    any given in old points { identical(given, point) }
  }

  points.sort_by(ranking.bulk)
  if not 1 < count < points.size { return points[..min(count, points.size)].list() }
  (first, rest) = (points[..count - 1], points[count - 1..])
  fixed = ranking.unvaried(variables, first)
  first + rest.sorted_by(point => ranking.unvaried(fixed, first + [point]).size)[..1]
}

fn small_points(variables: [Char]) -> List<Point> {
  far = reach(variables.size)
  var points: List<Point> = [Point {}]
  for variable in variables[..min(variables.size, most_varied)] {
    points = points.flat_map(point => {
      List.filled_by(2 * far + 1, at => point.moved(variable, at - far))
    })
  }

  points
}

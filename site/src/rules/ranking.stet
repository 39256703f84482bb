// Says which points make better examples. Any point of a gap is a true one, so no claim rests on
// this.
import ./conditions { Point }

// Sorts points so that small numbers come first, and positive ones before negative.
pub fn bulk(point: Point) -> (Int, Int) {
  (point.values.values().sum(value => value.abs()), point.values.count((_, value) => value < 0))
}

// The variables that have the same value at all these points.
pub fn unvaried(variables: [Char], points: [Point]) -> List<Char> {
  first = points.first() else return variables.list()
  variables.filter(variable => points.all(point => point.at(variable) == first.at(variable)))
}

// Chooses which integers the map shows.
import ./budgets { TooHard }
import ./cases { Case }
import ./conditions { Point }
import ./search

const plane_size = 13
const line_rows = 8

// One variable is a number line that's wrapped into rows. Two are a plane, with `up` increasing
// toward the top.
pub type Viewport =
  | line(variable: Char, first: Int, columns: Int)
  | plane(across: Char, up: Char, left: Int, bottom: Int)

// A viewport that includes `anchor`, and shows as much as it can of what the theorem allows.
pub fn around(root: Case, anchor: Point, across: Char, up: Char?) -> Viewport {
  x = anchor.at(across)
  var candidates = List<Viewport>()
  if up is some(second) {
    for left in [6, 2, 10] {
      for below in [6, 2, 10] {
        candidates.push(:plane(across, second, x - left, anchor.at(second) - below))
      }
    }
  } else {
    columns = columns_for(root)
    for rows_above in [4, 1, 6] {
      candidates.push(:line(across, (x.floor_div(columns) - rows_above) * columns, columns))
    }
  }

  excluded = candidates.map(it => it.points(anchor).count(point => not root.condition.holds(point)))
  candidates[excluded.find(excluded.min() else 0) else 0]
}

// Rows are cut so that integers with the same remainders fall in the same column, where they can
// be.
fn columns_for(root: Case) -> Int {
  period = search.period_of(root.facts().map(fact => fact.rule)) catch TooHard {} { 1 }
  [10, 12, 9, 8, 11, 14].first_where(columns => columns % period == 0)
    else [12, 10, 9, 8, 13, 11, 14].first_where(columns => period % columns == 0)
    else 10
}

pub fn Viewport.columns(self) -> Int {
  match self {
    :line(_, _, columns) => columns
    :plane(_, _, _, _) => plane_size
  }
}

// The points in reading order. Any variable that isn't shown has the value that it has in `rest`.
pub fn Viewport.points(self, rest: Point) -> List<Point> {
  match self {
    :line(variable, first, columns) => {
      List.filled_by(columns * line_rows, at => rest.moved(variable, first + at))
    }
    :plane(across, up, left, bottom) => List.filled_by(plane_size * plane_size, at => {
      rest
        .moved(across, left + at % plane_size)
        .moved(up, bottom + plane_size - 1 - at / plane_size)
    })
  }
}

pub fn Viewport.shows(self, point: Point) -> Bool {
  match self {
    :line(variable, first, columns) => first <= point.at(variable) < first + columns * line_rows
    :plane(across, up, left, bottom) => {
      left <= point.at(across) < left + plane_size and bottom <= point.at(up) < bottom + plane_size
    }
  }
}

// The point that's drawn this many squares to the right of another, and this many below it.
pub fn Viewport.stepped(self, from: Point, right: Int, down: Int) -> Point {
  match self {
    :line(variable, _, columns) => from.moved(variable, from.at(variable) + right + down * columns)
    :plane(across, up, _, _) =>
      from.moved(across, from.at(across) + right).moved(up, from.at(up) - down)
  }
}

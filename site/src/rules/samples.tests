// Conditions and outlines for tests. Generated ones have few variables and constants, so that
// they often meet.
import ./cases { Case }
import ./conditions { Comparison, Condition, Fact, Point, Rule, leaves }
import ./notation
import ./parser { parse }
import ./reports { Report, Status }

pub type Near = Int where -2 <= it <= 2
pub type Few = Int where 2 <= it <= 4
pub type RuleSketch = bound(Comparison, Near) | remainder(Few, u8, Bool)
pub data FactSketch { is_b: Bool, tie: Tie?, rule: RuleSketch }
pub type Tie = plus | minus

pub type Sketch =
  | one(FactSketch)
  | both(FactSketch, FactSketch)
  | either(FactSketch, FactSketch)
  | mixed(FactSketch, FactSketch, FactSketch)

fn FactSketch.fact(self) -> Fact {
  rule: Rule = match @rule {
    :bound(comparison, constant) => :compare(comparison, constant)
    :remainder(divisor, seed, true) => leaves(divisor, [Int(seed) % divisor])
    :remainder(divisor, seed, false) => leaves(divisor, [Int(seed) % divisor]).opposite()
  }

  (one, other) = if @is_b { ('b', 'a') } else { ('a', 'b') }
  match @tie {
    none => Fact { term: :alone(one), rule }
    some(:plus) => Fact { term: :sum(one, other), rule }
    some(:minus) => Fact { term: :difference(one, other), rule }
  }
}

pub fn Sketch.condition(self) -> Condition {
  match self {
    :one(x) => Condition { clauses: [[x.fact()]] }
    :both(x, y) => Condition { clauses: [[x.fact(), y.fact()]] }
    :either(x, y) => Condition { clauses: [[x.fact()], [y.fact()]] }
    :mixed(x, y, z) => Condition { clauses: [[x.fact(), y.fact()], [z.fact()]] }
  }
}

// The remainders repeat every 12, so these points show all that sketched conditions can tell apart.
// They go that far from each axis and each diagonal, beyond the constants.
pub fn points() -> List<Point> {
  var all = List<Point>()
  for a in -28..=28 {
    for b in -28..=28 {
      if min(a.abs(), b.abs()) > 14 or (a.abs() - b.abs()).abs() > 14 { continue }
      all.push(Point {}.moved('a', a).moved('b', b))
    }
  }

  all
}

// Reads an outline that has a case on each line, indented by two spaces for each level. A line may
// have reasoning after a colon, and ends with ✓ if it's marked. A case's id is its line's position.
pub fn outline(text: Str) -> Case {
  var root = Case { condition: conditions.always() }
  for id, line in text.lines() {
    depth = (line.size - line.trim().size) / 2
    (condition, reasoning) = (line.strip_suffix("✓") else line).cut(':')
    case = Case {
      id,
      condition: parse(condition) catch mistake { panic("{mistake.advice}") },
      reasoning: (reasoning else "").trim(),
      is_marked: line.ends_with("✓"),
    }

    if id == 0 { root = case } else { attach(edit root, case, depth) }
  }

  root
}

fn attach(edit parent: Case, take case: Case, depth: Int) {
  if depth <= 1 or parent.cases.is_empty() { return parent.cases.push(case) }
  attach(edit parent.cases[parent.cases.size - 1], case, depth - 1)
}

pub type Depth = Int where 1 <= it <= 3

// One with `has_opposite` also gets a sibling that covers the rest, or few would be complete.
pub data CaseSketch { depth: Depth, sketch: Sketch, is_marked: Bool, has_opposite: Bool }

pub fn generated(assumption: Sketch?, sketches: [CaseSketch]) -> Case {
  var root = Case { condition: assumption?.condition() else conditions.always() }
  for at, planned in sketches[..min(sketches.size, 6)] {
    condition = planned.sketch.condition()
    if planned.has_opposite {
      opposite = Condition { clauses: condition.facts().map(fact => [fact.opposite()].list()) }
      sibling = Case { id: 2 * at + 1, condition: opposite, is_marked: true }
      attach(edit root, sibling, planned.depth)
    }

    case = Case { id: 2 * at + 2, condition, reasoning: "<{at}>", is_marked: planned.is_marked }
    attach(edit root, case, planned.depth)
  }

  root
}

// Where some integers end up, worked out by following them down every branch.
pub data Fate { is_marked: Bool = false, is_unmarked: Bool = false, is_missed: Bool = false }

pub fn fate(case: Case, point: Point) -> Fate {
  if not case.condition.holds(point) { return Fate {} }
  if case.cases.is_empty() {
    return Fate { is_marked: case.is_marked, is_unmarked: not case.is_marked }
  }

  below = case.cases.map(child => fate(child, point))
  Fate {
    is_marked: below.any(it => it.is_marked),
    is_unmarked: below.any(it => it.is_unmarked),
    is_missed: below.any(it => it.is_missed) or below.all(it => it == Fate {}),
  }
}

// The reverse of `outline`. A blank line in the reasoning is written as a slash.
pub fn written(case: Case, indent: Str = "") -> Text {
  reasoning = if case.reasoning.is_empty() {
    ""
  } else {
    ": " + case.reasoning.replace("\n\n", " / ")
  }

  line = "{indent}{notation.condition(case.condition)}{reasoning}{if case.is_marked { " ✓" } else { "" }}"
  ([line] + case.cases.map(child => written(child, indent: "{indent}  "))).join("\n")
}

// A condition that some integers satisfy, but whose divisors have too large a common multiple for
// the page to find them.
pub fn undecidable(variable: Char) -> Text { "{variable} mod 997 = 5 and {variable} mod 991 = 7" }

// The status of each case, in the order that they're read.
pub fn statuses(report: Report) -> List<Status> {
  [report.status] + report.cases.flat_map(child => statuses(child))
}

// The cases "a > 0 and b > 0", "c > 0 and d > 0" and so on. Each one doubles the gap's
// alternatives.
pub fn positive_pairs(count: Int) -> Case {
  letters = "abcdefghijklmnopqrstuvwxyz".chars.list()
  lines = List.filled_by(count, at => "\n  {letters[2 * at]} > 0 and {letters[2 * at + 1]} > 0")
  outline("always{lines.join("")}")
}

// A marked case for each order that the letters can be in, such as a ≤ c ≤ b.
pub fn orderings(letters: Str, symbol: Str) -> Case {
  var orders: List<List<Text>> = [[]]
  all = letters.chars.list().map(letter => "{letter}")
  for _ in all {
    orders = orders.flat_map(start => all.filter(it => not start.has(it)).map(it => start + [it]))
  }

  outline("always" + orders.map(order => "\n  {order.join(" {symbol} ")} ✓").join(""))
}

// Small conditions for generated tests. They have few variables and constants, so they often meet.
import ./conditions { Comparison, Condition, Fact, Point, Rule, leaves }

pub type Near = Int where -2 <= it <= 2
pub type Few = Int where 2 <= it <= 4
pub type RuleSketch = bound(Comparison, Near) | remainder(Few, u8, Bool)
pub data FactSketch { is_b: Bool, rule: RuleSketch }

pub type Sketch =
  | one(FactSketch)
  | both(FactSketch, FactSketch)
  | either(FactSketch, FactSketch)
  | mixed(FactSketch, FactSketch, FactSketch)

fn FactSketch.fact(self) -> Fact {
  rule: Rule = match @rule {
    :bound(comparison, constant) => :compare(comparison, constant)
    :remainder(divisor, seed, true) => leaves(divisor, [Int(seed) % divisor])
    :remainder(divisor, seed, false) => leaves(divisor, [Int(seed) % divisor]).opposite()
  }

  Fact { variable: if @is_b { 'b' } else { 'a' }, rule }
}

pub fn Sketch.condition(self) -> Condition {
  match self {
    :one(x) => Condition { clauses: [[x.fact()]] }
    :both(x, y) => Condition { clauses: [[x.fact(), y.fact()]] }
    :either(x, y) => Condition { clauses: [[x.fact()], [y.fact()]] }
    :mixed(x, y, z) => Condition { clauses: [[x.fact(), y.fact()], [z.fact()]] }
  }
}

// The remainders repeat every 12, so these points show all that sketched conditions can tell apart.
pub fn points() -> List<Point> {
  var all = List<Point>()
  for a in -14..=14 {
    for b in -14..=14 { all.push(Point {}.moved('a', a).moved('b', b)) }
  }

  all
}

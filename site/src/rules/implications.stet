// Sees at a glance that one fact implies another, which spares a search. It may miss that one does,
// but is never wrong when it says so.
import ./conditions { Fact, Point, Rule }

pub fn plainly_implies(fact: Fact, other: Fact) -> Bool {
  claim every point: Point {
    if result and fact.holds(point) { other.holds(point) }
  }

  fact.term == other.term and rule_plainly_implies(fact.rule, other.rule)
}

// Whether it's plain that any integer that passes this rule passes the other.
fn rule_plainly_implies(rule: Rule, other: Rule) -> Bool {
  claim every value: i128 {
    if result and rule.holds(value) { other.holds(value) }
  }

  match (rule, other) {
    (:compare(:equal, constant), _) => other.holds(constant)
    (_, :compare(:unequal, constant)) => not rule.holds(constant)
    (:compare(:less, bound), :compare(:less | :at_most, _)) => other.holds(bound - 1)
    (:compare(:at_most, bound), :compare(:less | :at_most, _)) => other.holds(bound)
    (:compare(:at_least, bound), :compare(:greater | :at_least, _)) => other.holds(bound)
    (:compare(:greater, bound), :compare(:greater | :at_least, _)) => other.holds(bound + 1)
    (:leaves(listed), _) if listed.divisor == other.divisor() =>
      listed.values.all(value => other.holds(value))
    (_, :avoids(listed)) if listed.divisor == rule.divisor() =>
      listed.values.all(value => not rule.holds(value))
    else => false
  }
}

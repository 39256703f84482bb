// Joins clauses that differ in just one comparison of two variables.
import ../conditions { Clause, Comparison, Fact }

// Makes one clause of any two that differ only as a < b and a = b do.
pub fn joined(clauses: [Clause]) -> List<Clause> {
  var kept = List<Clause>()
  for clause in clauses {
    plain = clause.map(without_needless_constant)
    if edit kept.first_where(known => either(known, plain) is not none) is some(known) {
      known = either(known, plain) else panic("these were found to join")
    } else {
      kept.push(plain)
    }
  }

  kept
}

// Turns a < b + 1 into a ≤ b, and a + b ≥ 1 into a + b > 0.
fn without_needless_constant(fact: Fact) -> Fact {
  if not fact.term.is_relation() { return fact }
  comparison: Comparison = match fact.rule {
    :compare(:less, 1) => :at_most
    :compare(:at_most, -1) => :less
    :compare(:at_least, 1) => :greater
    :compare(:greater, -1) => :at_least
    else => return fact
  }

  Fact { term: fact.term, rule: :compare(comparison, 0) }
}

fn either(one: Clause, other: Clause) -> Clause? {
  if one.size != other.size or not one.any(fact => fact.term.is_relation()) { return none }
  [first] = one.filter(fact => not other.has(fact)) else return none
  [second] = other.filter(fact => not one.has(fact)) else return none
  (:compare(this, constant), :compare(that, same)) = (first.rule, second.rule) else return none
  if first.term != second.term or not first.term.is_relation() or constant != same { return none }
  both = Fact { term: first.term, rule: :compare(try either_of(this, that), constant) }
  one.map(fact => if fact == first { both } else { fact })
}

fn either_of(one: Comparison, other: Comparison) -> Comparison? {
  match (one, other) {
    (:less, :equal) | (:equal, :less) => Comparison.at_most
    (:greater, :equal) | (:equal, :greater) => Comparison.at_least
    (:less, :greater) | (:greater, :less) => Comparison.unequal
    else => none
  }
}

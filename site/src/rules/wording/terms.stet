// Looks at a clause one term at a time.
import ../conditions { Clause, Constant, Rule, Term }

// Single variables come first, and then differences and sums, in alphabetical order.
pub fn place_of(term: Term) -> (Bool, Char, Char, Bool) {
  (term.is_relation(), term.first(), term.second() else ' ', term is :sum(_, _))
}

pub fn terms_of(clause: Clause) -> List<Term> {
  var terms = List<Term>()
  for fact in clause {
    if not terms.has(fact.term) { terms.push(fact.term) }
  }

  terms.sorted_by(place_of)
}

// The values that are ruled out one at a time, in order.
pub fn holes_in(rules: [Rule]) -> List<Constant> {
  var holes = List<Constant>()
  for rule in rules {
    if rule is :compare(:unequal, hole) { holes.push(hole) }
  }

  holes.sorted()
}

pub fn is_lower_bound(rule: Rule) -> Bool { rule is :compare(:greater | :at_least, _) }
pub fn is_upper_bound(rule: Rule) -> Bool { rule is :compare(:less | :at_most, _) }

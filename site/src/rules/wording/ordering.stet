// Puts clauses, and the facts in each, in the order that a person would read them.
import ../budgets { Budget }
import ../conditions { Clause, Fact, Point, Term }
import ../notation
import ../regions
import ./terms { is_lower_bound, is_upper_bound, place_of }

// Clauses are read in the order of their first terms, and then along the number line.
pub fn in_reading_order(clauses: [Clause], edit budget: Budget) -> List<Clause> {
  var placed = clauses.map(with_facts_in_order).map(it => (place(it, edit budget), it))
  placed.sort_by(it => it.0)
  placed.map(it => it.1)
}

fn place(clause: Clause, edit budget: Budget) -> ((Bool, Char, Char, Bool), i128) {
  term = clause.first()?.term else Term.alone(' ')
  example = regions.everything().within_clause(clause, edit budget).example() else Point {}
  (place_of(term), term.at(example))
}

// Puts each term's lower bound just before its upper one, so that they read as a range, and has
// relations follow one another where they make a chain.
fn with_facts_in_order(clause: Clause) -> Clause {
  sorted = clause
    .map(fact => if has_only_minus_signs(clause, fact.term) { fact.flipped() } else { fact })
    .sorted_by(
      fact => (place_of(fact.term), not is_lower_bound(fact.rule), not is_upper_bound(fact.rule))
    )
  if clause.any(fact => fact.term.is_relation()) { chained(sorted) } else { sorted }
}

// Such a difference reads better the other way round, as b > a + 2 does than a < b − 2.
fn has_only_minus_signs(clause: Clause, term: Term) -> Bool {
  if term is not :difference(_, _) { return false }
  rules = conditions.rules_about(clause, term)
  rules.any(rule => rule is :compare(_, constant) and constant < 0)
    and not rules.any(rule => rule is :compare(_, constant) and constant > 0)
}

fn chained(take facts: Clause) -> Clause {
  var ordered = List<Fact>()
  while not facts.is_empty() {
    at = facts.find_where(fact => ways_to_put(fact).any(it => continues(ordered, it)))
      else facts.find_where(fact => not facts.any(other => notation.leads_to(other, fact)))
      else 0
    ways = ways_to_put(facts.remove(at))
    ordered.push(
      ways.first_where(it => continues(ordered, it))
        else ways.first_where(it => facts.any(other => notation.leads_to(it, other)))
        else ways[0]
    )
  }

  ordered
}

fn continues(facts: Clause, next: Fact) -> Bool {
  facts.last() is some(last) and notation.leads_to(last, next)
}

// In a chain, a = b can go either way round.
fn ways_to_put(fact: Fact) -> List<Fact> {
  if fact.term is :difference(_, _) and fact.rule == :compare(:equal, 0) {
    [fact, fact.flipped()]
  } else {
    [fact]
  }
}

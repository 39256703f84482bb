// Rewrites a clause the way that a person would put it. Nothing here is trusted, since wording.stet
// checks whatever it proposes.
import ./budgets { Budget }
import ./conditions { Clause, Comparison, Constant, Divisor, Fact, Rule, Term, leaves }
import ./implications { plainly_implies }
import ./notation
import ./regions
import ./search

const most_listed_values = 3
const shortest_run = 3

// Listing the values of several variables multiplies the clauses.
const most_clauses = 9

// Returns clauses that together mean the same as this one. There's at most one unless `may_spread`.
pub fn tidy(clause: Clause, may_spread: Bool, edit budget: Budget) -> List<Clause> {
  most = if may_spread { most_clauses } else { 1 }
  var clauses: List<Clause> = [[]]
  facts = with_equations(clause, edit budget)
  for term in terms_of(facts) {
    rules = conditions.rules_about(facts, term)
    choices = tidy_rules(rules, min(most_listed_values, most / clauses.size), edit budget)
    clauses = clauses.flat_map(start => {
      choices.map(choice => start + choice.map(rule => Fact { term, rule }))
    })
  }

  clauses
}

// A bound that other relations hold to its limit is an equation, so a ≤ b ≤ c ≤ a is a = b = c.
// If that leaves both its variables with just one value, those are given in its place.
fn with_equations(clause: Clause, edit budget: Budget) -> Clause {
  if not clause.any(fact => fact.term.is_relation()) { return clause }
  region = regions.everything().within_clause(clause, edit budget)
  example = region.example() else return clause
  clause.flat_map(fact => {
    if fact.term.is_relation()
        and example.as_clause(conditions.variables_of([copy fact])) is some(values)
        and values.all(value => not region.meets([value.opposite()], edit budget)) {
      return values
    }

    limit = limit_of(fact.rule) else return [fact]
    equation = Fact { term: fact.term, rule: :compare(:equal, limit) }
    [if region.meets([equation.opposite()], edit budget) { fact } else { equation }]
  })
}

// The last value that a bound lets through.
fn limit_of(rule: Rule) -> Constant? {
  match rule {
    :compare(:at_most | :at_least, limit) => limit
    :compare(:less, constant) => Constant.of(constant - 1)
    :compare(:greater, constant) => Constant.of(constant + 1)
    else => none
  }
}

// Single variables come first, and then differences and sums, in alphabetical order.
pub fn place_of(term: Term) -> (Bool, Char, Char, Bool) {
  (term.is_relation(), term.first(), term.second() else ' ', term is :sum(_, _))
}

fn terms_of(clause: Clause) -> List<Term> {
  var terms = List<Term>()
  for fact in clause {
    if not terms.has(fact.term) { terms.push(fact.term) }
  }

  terms.sorted_by(place_of)
}

fn tidy_rules(rules: [Rule], most_values: Int, edit budget: Budget) -> List<List<Rule>> {
  if few_values(rules, most_values, edit budget) is some(values) {
    return values.map(value => [Rule.compare(:equal, value)].list())
  }

  comparisons = rules.filter(rule => rule is :compare(_, _))
  remainders = rules.filter(rule => rule is not :compare(_, _))
  [tightened(comparisons) + merged(remainders, edit budget)]
}

// All the values that pass, if there are few enough to list.
fn few_values(rules: [Rule], most_values: Int, edit budget: Budget) -> List<Constant>? {
  var values = List<Constant>(), remaining = rules.list()
  while search.solve(remaining, edit budget) is some(found) {
    if values.size == most_values { return none }
    value = try Constant.of(found)
    values.push(value)
    remaining.push(:compare(:unequal, value))
  }

  values.sorted()
}

// Moves each bound past the values that are ruled out beside it, so n ≥ 0 and n ≠ 0 gains n > 0.
fn tightened(comparisons: [Rule]) -> List<Rule> {
  holes = holes_in(comparisons)
  var rules = comparisons.list()
  for hole in holes {
    if rules.any(rule => is_lower_bound(rule) and not rule.holds(hole - 1)) {
      rules.push(:compare(:greater, hole))
    }
  }

  for hole in reverse holes {
    if rules.any(rule => is_upper_bound(rule) and not rule.holds(hole + 1)) {
      rules.push(:compare(:less, hole))
    }
  }

  rules
}

// The values that are ruled out one at a time, in order.
fn holes_in(rules: [Rule]) -> List<Constant> {
  var holes = List<Constant>()
  for rule in rules {
    if rule is :compare(:unequal, hole) { holes.push(hole) }
  }

  holes.sorted()
}

// Turns n ≠ 0 and n ≠ 1 and n ≠ 2 into n < 0 or n > 2, where that's lighter and fits in `most`
// clauses. They mean the same as this one wherever the `known` facts hold.
pub fn around_runs(clause: Clause, known: Clause, most: Int, edit budget: Budget) -> List<Clause> {
  var clauses: List<Clause> = [clause]
  for term in terms_of(clause) {
    holes = holes_in(conditions.rules_about(clause, term))
    var stretches: List<Clause> = [[]]
    for (first, last) in runs_of(holes, conditions.rules_about(known, term), edit budget) {
      stretches[stretches.size - 1].push(Fact { term, rule: :compare(:less, first) })
      stretches.push([Fact { term, rule: :compare(:greater, last) }])
    }

    if clauses.size * stretches.size > most { continue }
    split = clauses.flat_map(facts => stretches.map(bounds => bounded(facts, bounds)))
    if weight(split) < weight(clauses) { clauses = split }
  }

  clauses
}

fn bounded(facts: Clause, bounds: Clause) -> Clause {
  facts.filter(fact => not bounds.any(bound => plainly_implies(bound, fact))) + bounds
}

// The first and last of each run of holes. If n is known to be even, then 0, 2 and 4 are a run.
fn runs_of(holes: [Constant], known: [Rule], edit budget: Budget) -> List<(Constant, Constant)> {
  remainders = known.filter(rule => rule is not :compare(_, _))
  var runs = List<(Constant, Constant)>(), start = 0
  for at, hole in holes {
    if holes.get(at + 1) is some(next) and not passes_between(remainders, hole, next, edit budget) {
      continue
    }

    if at + 1 - start >= shortest_run { runs.push((holes[start], hole)) }
    start = at + 1
  }

  runs
}

fn passes_between(rules: [Rule], low: Int, high: Int, edit budget: Budget) -> Bool {
  for value in low + 1..high {
    budget.spend(rules.sum(budgets.steps_for))
    if conditions.passes(rules, value) { return true }
  }

  false
}

fn is_lower_bound(rule: Rule) -> Bool { rule is :compare(:greater | :at_least, _) }
fn is_upper_bound(rule: Rule) -> Bool { rule is :compare(:less | :at_most, _) }

// Joins rules about remainders into one, which has the smallest divisor that will do.
fn merged(rules: [Rule], edit budget: Budget) -> List<Rule> {
  period = search.period_of(rules)

  // One pass over the period finds what passes, and about one more finds where that repeats.
  budget.spend(2 * period * rules.sum(budgets.steps_for))
  passing = List.filled_by(period, value => conditions.passes(rules, value))
  if passing.all(passes => passes) { return [] }
  divisor = Divisor.of(shortest_repeat(passing)) else return rules.list()
  remainders = List.filled_by(divisor, value => Int(value))
  wanted = remainders.filter(value => passing[value])
  unwanted = remainders.filter(value => not passing[value])
  [
    if wanted.size <= unwanted.size {
      leaves(divisor, wanted)
    } else {
      leaves(divisor, unwanted).opposite()
    },
  ]
}

fn shortest_repeat(pattern: [Bool]) -> Int {
  for size in 1..pattern.size {
    if pattern.size % size == 0 and pattern[size..] == pattern[..pattern.size - size] {
      return size
    }
  }

  pattern.size
}

// Makes one clause of any two that differ only as a < b and a = b do.
pub fn joined(clauses: [Clause]) -> List<Clause> {
  var kept = List<Clause>()
  for clause in clauses {
    plain = clause.map(without_needless_constant)
    if edit kept.first_where(known => either(known, plain) is not none) is some(known) {
      known = either(known, plain) else panic("these were found to join")
    } else {
      kept.push(plain)
    }
  }

  kept
}

fn either(one: Clause, other: Clause) -> Clause? {
  if one.size != other.size or not one.any(fact => fact.term.is_relation()) { return none }
  [first] = one.filter(fact => not other.has(fact)) else return none
  [second] = other.filter(fact => not one.has(fact)) else return none
  (:compare(this, constant), :compare(that, same)) = (first.rule, second.rule) else return none
  if first.term != second.term or not first.term.is_relation() or constant != same { return none }
  both = Fact { term: first.term, rule: :compare(try either_of(this, that), constant) }
  one.map(fact => if fact == first { both } else { fact })
}

fn either_of(one: Comparison, other: Comparison) -> Comparison? {
  match (one, other) {
    (:less, :equal) | (:equal, :less) => Comparison.at_most
    (:greater, :equal) | (:equal, :greater) => Comparison.at_least
    (:less, :greater) | (:greater, :less) => Comparison.unequal
    else => none
  }
}

// Puts each term's lower bound just before its upper one, so that they read as a range, and has
// relations follow one another where they make a chain.
pub fn in_reading_order(clause: Clause) -> Clause {
  sorted = clause
    .map(fact => if has_only_minus_signs(clause, fact.term) { fact.flipped() } else { fact })
    .sorted_by(
      fact => (place_of(fact.term), not is_lower_bound(fact.rule), not is_upper_bound(fact.rule))
    )
  if clause.any(fact => fact.term.is_relation()) { chained(sorted) } else { sorted }
}

// Turns a < b + 1 into a ≤ b, and a + b ≥ 1 into a + b > 0.
fn without_needless_constant(fact: Fact) -> Fact {
  if not fact.term.is_relation() { return fact }
  comparison: Comparison = match fact.rule {
    :compare(:less, 1) => :at_most
    :compare(:at_most, -1) => :less
    :compare(:at_least, 1) => :greater
    :compare(:greater, -1) => :at_least
    else => return fact
  }

  Fact { term: fact.term, rule: :compare(comparison, 0) }
}

// Such a difference reads better the other way round, as b > a + 2 does than a < b − 2.
fn has_only_minus_signs(clause: Clause, term: Term) -> Bool {
  if term is not :difference(_, _) { return false }
  rules = conditions.rules_about(clause, term)
  rules.any(rule => rule is :compare(_, constant) and constant < 0)
    and not rules.any(rule => rule is :compare(_, constant) and constant > 0)
}

fn chained(take facts: Clause) -> Clause {
  var ordered = List<Fact>()
  while not facts.is_empty() {
    at = facts.find_where(fact => ways_to_put(fact).any(it => continues(ordered, it)))
      else facts.find_where(fact => not facts.any(other => notation.leads_to(other, fact)))
      else 0
    ways = ways_to_put(facts.remove(at))
    ordered.push(
      ways.first_where(it => continues(ordered, it))
        else ways.first_where(it => facts.any(other => notation.leads_to(it, other)))
        else ways[0]
    )
  }

  ordered
}

fn continues(facts: Clause, next: Fact) -> Bool {
  facts.last() is some(last) and notation.leads_to(last, next)
}

// In a chain, a = b can go either way round.
fn ways_to_put(fact: Fact) -> List<Fact> {
  if fact.term is :difference(_, _) and fact.rule == :compare(:equal, 0) {
    [fact, fact.flipped()]
  } else {
    [fact]
  }
}

// Roughly how much there is to read. The weights make "n ≢ 0 (mod 3)" lighter than
// "n ≡ 1, 2 (mod 3)", but heavier than "n ≡ 3 (mod 4)".
pub fn weight(clauses: [Clause]) -> Int {
  clauses.sum(clause => {
    clause.sum(fact => match fact.rule {
      :compare(_, _) => 10
      :leaves(listed) => 6 + 4 * listed.values.size
      :avoids(listed) => 9 + 4 * listed.values.size
    })
  })
}

// Rewrites a clause the way that a person would put it. Nothing here is trusted, since wording.stet
// checks whatever it proposes.
import ./conditions { Clause, Constant, Divisor, Fact, Rule, Term, leaves }
import ./search

const most_listed_values = 3
const shortest_run = 3

// Listing the values of several variables multiplies the clauses.
const most_clauses = 9

// Returns clauses that together mean the same as this one. There's at most one unless `may_spread`.
pub fn tidy(clause: Clause, may_spread: Bool) -> List<Clause> {
  most = if may_spread { most_clauses } else { 1 }
  var clauses: List<Clause> = [[]]
  for term in terms_of(clause) {
    rules = conditions.rules_about(clause, term)
    choices = tidy_rules(rules, min(most_listed_values, most / clauses.size))
    clauses = clauses.flat_map(start => {
      choices.map(choice => start + choice.map(rule => Fact { term, rule }))
    })
  }

  clauses
}

// Single variables come first, and then differences and sums, in alphabetical order.
pub fn place_of(term: Term) -> (Bool, Char, Char, Bool) {
  (term.is_relation(), term.first(), term.second() else ' ', term is :sum(_, _))
}

fn terms_of(clause: Clause) -> List<Term> {
  var terms = List<Term>()
  for fact in clause {
    if not terms.has(fact.term) { terms.push(fact.term) }
  }

  terms.sorted_by(place_of)
}

fn tidy_rules(rules: [Rule], most_values: Int) -> List<List<Rule>> {
  if few_values(rules, most_values) is some(values) {
    return values.map(value => [Rule.compare(:equal, value)].list())
  }

  comparisons = rules.filter(rule => rule is :compare(_, _))
  remainders = rules.filter(rule => rule is not :compare(_, _))
  [tightened(comparisons) + merged(remainders)]
}

// All the values that pass, if there are few enough to list.
fn few_values(rules: [Rule], most_values: Int) -> List<Constant>? {
  var values = List<Constant>(), remaining = rules.list()
  while search.solve(remaining) is some(found) {
    if values.size == most_values { return none }
    value = try Constant.of(found)
    values.push(value)
    remaining.push(:compare(:unequal, value))
  }

  values.sorted()
}

// Moves each bound past the values that are ruled out beside it, so n ≥ 0 and n ≠ 0 gains n > 0.
fn tightened(comparisons: [Rule]) -> List<Rule> {
  holes = holes_in(comparisons)
  var rules = comparisons.list()
  for hole in holes {
    if rules.any(rule => is_lower_bound(rule) and not rule.holds(hole - 1)) {
      rules.push(:compare(:greater, hole))
    }
  }

  for hole in reverse holes {
    if rules.any(rule => is_upper_bound(rule) and not rule.holds(hole + 1)) {
      rules.push(:compare(:less, hole))
    }
  }

  rules
}

// The values that are ruled out one at a time, in order.
fn holes_in(rules: [Rule]) -> List<Constant> {
  var holes = List<Constant>()
  for rule in rules {
    if rule is :compare(:unequal, hole) { holes.push(hole) }
  }

  holes.sorted()
}

// Turns n ≠ 0 and n ≠ 1 and n ≠ 2 into n < 0 or n > 2, where that's lighter and fits in `most`
// clauses. They mean the same as this one wherever the `known` facts hold.
pub fn around_runs(clause: Clause, known: Clause, most: Int) -> List<Clause> {
  var clauses: List<Clause> = [clause]
  for term in terms_of(clause) {
    holes = holes_in(conditions.rules_about(clause, term))
    var stretches: List<Clause> = [[]]
    for (first, last) in runs_of(holes, conditions.rules_about(known, term)) {
      stretches[stretches.size - 1].push(Fact { term, rule: :compare(:less, first) })
      stretches.push([Fact { term, rule: :compare(:greater, last) }])
    }

    if clauses.size * stretches.size > most { continue }
    split = clauses.flat_map(facts => stretches.map(bounds => bounded(facts, bounds)))
    if weight(split) < weight(clauses) { clauses = split }
  }

  clauses
}

fn bounded(facts: Clause, bounds: Clause) -> Clause {
  facts.filter(fact => not bounds.any(bound => bound.plainly_implies(fact))) + bounds
}

// The first and last of each run of holes. If n is known to be even, then 0, 2 and 4 are a run.
fn runs_of(holes: [Constant], known: [Rule]) -> List<(Constant, Constant)> {
  remainders = known.filter(rule => rule is not :compare(_, _))
  var runs = List<(Constant, Constant)>(), start = 0
  for at, hole in holes {
    if holes.get(at + 1) is some(next) and not passes_between(remainders, hole, next) { continue }
    if at + 1 - start >= shortest_run { runs.push((holes[start], hole)) }
    start = at + 1
  }

  runs
}

fn passes_between(rules: [Rule], low: Int, high: Int) -> Bool {
  for value in low + 1..high {
    if conditions.passes(rules, value) { return true }
  }

  false
}

fn is_lower_bound(rule: Rule) -> Bool { rule is :compare(:greater | :at_least, _) }
fn is_upper_bound(rule: Rule) -> Bool { rule is :compare(:less | :at_most, _) }

// Joins rules about remainders into one, which has the smallest divisor that will do.
fn merged(rules: [Rule]) -> List<Rule> {
  period = search.period_of(rules)
  passing = List.filled_by(period, value => conditions.passes(rules, value))
  if passing.all(passes => passes) { return [] }
  divisor = Divisor.of(shortest_repeat(passing)) else return rules.list()
  remainders = List.filled_by(divisor, value => Int(value))
  wanted = remainders.filter(value => passing[value])
  unwanted = remainders.filter(value => not passing[value])
  [
    if wanted.size <= unwanted.size {
      leaves(divisor, wanted)
    } else {
      leaves(divisor, unwanted).opposite()
    },
  ]
}

fn shortest_repeat(pattern: [Bool]) -> Int {
  for size in 1..pattern.size {
    if pattern.size % size == 0 and pattern[size..] == pattern[..pattern.size - size] {
      return size
    }
  }

  pattern.size
}

// Puts each variable's lower bound just before its upper one, so that they read as a range.
pub fn in_reading_order(clause: Clause) -> Clause {
  clause.sorted_by(
    fact => (place_of(fact.term), not is_lower_bound(fact.rule), not is_upper_bound(fact.rule))
  )
}

// Roughly how much there is to read. The weights make "n ≢ 0 (mod 3)" lighter than
// "n ≡ 1, 2 (mod 3)", but heavier than "n ≡ 3 (mod 4)".
pub fn weight(clauses: [Clause]) -> Int {
  clauses.sum(clause => {
    clause.sum(fact => match fact.rule {
      :compare(_, _) => 10
      :leaves(listed) => 6 + 4 * listed.values.size
      :avoids(listed) => 9 + 4 * listed.values.size
    })
  })
}

// Says what a clause says about each term in as few rules as it can.
import ../budgets { Budget }
import ../conditions { Clause, Constant, Divisor, Fact, Rule, leaves }
import ../regions
import ../search
import ./terms { holes_in, is_lower_bound, is_upper_bound, terms_of }

const most_listed_values = 3

// Listing the values of several variables multiplies the clauses.
const most_clauses = 9

// Whether one clause may be spread over several, as 0 < n < 3 is in n = 1 or n = 2.
pub type Layout = spread | compact

// Returns clauses that together mean the same as this one. If it's compact, there's at most one.
pub fn simplified(clause: Clause, layout: Layout, edit budget: Budget) -> List<Clause> {
  most = if layout == :spread { most_clauses } else { 1 }
  var clauses: List<Clause> = [[]]
  facts = with_forced_equations(clause, edit budget)
  for term in terms_of(facts) {
    rules = conditions.rules_about(facts, term)
    choices = simplified_rules(rules, min(most_listed_values, most / clauses.size), edit budget)
    clauses = clauses.flat_map(start => {
      choices.map(choice => start + choice.map(rule => Fact { term, rule }))
    })
  }

  clauses
}

// A bound that other relations hold to its limit is an equation, so a ≤ b ≤ c ≤ a is a = b = c.
// If that leaves both its variables with just one value, those are given in its place.
//
// Finding that out takes a search, so it's only done for a condition that the page words.
// notation.with_plain_equations sees far less, but is quick enough for every one that's shown.
fn with_forced_equations(clause: Clause, edit budget: Budget) -> Clause {
  if not clause.any(fact => fact.term.is_relation()) { return clause }
  region = regions.everything().within_clause(clause, edit budget)
  example = region.example() else return clause
  clause.flat_map(fact => {
    if fact.term.is_relation()
        and example.as_clause(conditions.variables_of([copy fact])) is some(values)
        and values.all(value => not region.meets([value.opposite()], edit budget)) {
      return values
    }

    limit = limit_of(fact.rule) else return [fact]
    equation = Fact { term: fact.term, rule: :compare(:equal, limit) }
    [if region.meets([equation.opposite()], edit budget) { fact } else { equation }]
  })
}

// The last value that a bound lets through.
fn limit_of(rule: Rule) -> Constant? {
  match rule {
    :compare(:at_most | :at_least, limit) => limit
    :compare(:less, constant) => Constant.of(constant - 1)
    :compare(:greater, constant) => Constant.of(constant + 1)
    else => none
  }
}

fn simplified_rules(rules: [Rule], most_values: Int, edit budget: Budget) -> List<List<Rule>> {
  if few_values(rules, most_values, edit budget) is some(values) {
    return values.map(value => [Rule.compare(:equal, value)].list())
  }

  comparisons = rules.filter(rule => rule is :compare(_, _))
  remainders = rules.filter(rule => rule is not :compare(_, _))
  [tightened(comparisons) + merged(remainders, edit budget)]
}

// All the values that pass, if there are few enough to list.
fn few_values(rules: [Rule], most_values: Int, edit budget: Budget) -> List<Constant>? {
  var values = List<Constant>(), remaining = rules.list()
  while search.solve(remaining, edit budget) is some(found) {
    if values.size == most_values { return none }
    value = try Constant.of(found)
    values.push(value)
    remaining.push(:compare(:unequal, value))
  }

  values.sorted()
}

// Moves each bound past the values that are ruled out beside it, so n ≥ 0 and n ≠ 0 gains n > 0.
fn tightened(comparisons: [Rule]) -> List<Rule> {
  holes = holes_in(comparisons)
  var rules = comparisons.list()
  for hole in holes {
    if rules.any(rule => is_lower_bound(rule) and not rule.holds(hole - 1)) {
      rules.push(:compare(:greater, hole))
    }
  }

  for hole in reverse holes {
    if rules.any(rule => is_upper_bound(rule) and not rule.holds(hole + 1)) {
      rules.push(:compare(:less, hole))
    }
  }

  rules
}

// Joins rules about remainders into one, which has the smallest divisor that will do.
fn merged(rules: [Rule], edit budget: Budget) -> List<Rule> {
  period = search.period_of(rules)

  // One pass over the period finds what passes, and about one more finds where that repeats.
  budget.spend(2 * period * rules.sum(budgets.steps_for))
  passing = List.filled_by(period, value => conditions.passes(rules, value))
  if passing.all(passes => passes) { return [] }
  divisor = Divisor.of(shortest_repeat(passing)) else return rules.list()
  remainders = List.filled_by(divisor, value => Int(value))
  wanted = remainders.filter(value => passing[value])
  unwanted = remainders.filter(value => not passing[value])
  [
    if wanted.size <= unwanted.size {
      leaves(divisor, wanted)
    } else {
      leaves(divisor, unwanted).opposite()
    },
  ]
}

fn shortest_repeat(pattern: [Bool]) -> Int {
  for size in 1..pattern.size {
    if pattern.size % size == 0 and pattern[size..] == pattern[..pattern.size - size] {
      return size
    }
  }

  pattern.size
}

// Goes around a run of values that are ruled out one at a time.
import ../budgets { Budget }
import ../conditions { Clause, Constant, Fact, Rule }
import ../implications { plainly_implies }
import ./terms { holes_in, terms_of }
import ./weighing { weight }

const shortest_run = 3

// Turns n ≠ 0 and n ≠ 1 and n ≠ 2 into n < 0 or n > 2, where that's lighter and fits in `most`
// clauses. They mean the same as this one wherever the `known` facts hold.
pub fn around_runs(clause: Clause, known: Clause, most: Int, edit budget: Budget) -> List<Clause> {
  var clauses: List<Clause> = [clause]
  for term in terms_of(clause) {
    holes = holes_in(conditions.rules_about(clause, term))
    var stretches: List<Clause> = [[]]
    for (first, last) in runs_of(holes, conditions.rules_about(known, term), edit budget) {
      stretches[stretches.size - 1].push(Fact { term, rule: :compare(:less, first) })
      stretches.push([Fact { term, rule: :compare(:greater, last) }])
    }

    if clauses.size * stretches.size > most { continue }
    split = clauses.flat_map(facts => stretches.map(bounds => bounded(facts, bounds)))
    if weight(split) < weight(clauses) { clauses = split }
  }

  clauses
}

fn bounded(facts: Clause, bounds: Clause) -> Clause {
  facts.filter(fact => not bounds.any(bound => plainly_implies(bound, fact))) + bounds
}

// The first and last of each run of holes. If n is known to be even, then 0, 2 and 4 are a run.
fn runs_of(holes: [Constant], known: [Rule], edit budget: Budget) -> List<(Constant, Constant)> {
  remainders = known.filter(rule => rule is not :compare(_, _))
  var runs = List<(Constant, Constant)>(), start = 0
  for at, hole in holes {
    if holes.get(at + 1) is some(next) and not passes_between(remainders, hole, next, edit budget) {
      continue
    }

    if at + 1 - start >= shortest_run { runs.push((holes[start], hole)) }
    start = at + 1
  }

  runs
}

fn passes_between(rules: [Rule], low: Int, high: Int, edit budget: Budget) -> Bool {
  for value in low + 1..high {
    budget.spend(rules.sum(budgets.steps_for))
    if conditions.passes(rules, value) { return true }
  }

  false
}

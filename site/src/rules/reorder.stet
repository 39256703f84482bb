// Reorders a parent's splits so that another variable is considered first.
import ./budgets
import ./cases { Case, lands, slips }
import ./conditions { Condition, Point, admits }
import ./regions { Region }
import ./regrouping
import ./routes { Route, follows }
import ./splits
import ./verdicts { Verdict, is_true_of }

// The variables that could be brought to the front. Each has a fact of its own to split on.
pub fn choices(parent: Case) -> List<Char> {
  facts = parent.facts_below()
  below = conditions.variables_of(facts)
  if below.size < 2 { return [] }
  first = conditions.variables_of(parent.cases.flat_map(case => case.condition.facts()))
  below.filter(variable => first != [variable] and facts.any(it => it.term == :alone(variable)))
}

// All that a reordering may do to some integers. They reach a marked case, or an unmarked one, just
// if they did before, and they're in a gap only if they were before. So a gap can close, but only
// for integers that another case has too.
pub spec fn keeps(before: Case, after: Case, point: Point) -> Bool {
  after.condition == before.condition
    and after.cases.is_empty() == before.cases.is_empty()
    and lands(after, point, true) == lands(before, point, true)
    and lands(after, point, false) == lands(before, point, false)
    and if slips(after, point) { slips(before, point) }
}

// Reasoning stays with the integers that it was written for. On their way down to each mark, or
// lack of one, they pass just the words that they did before. Only the parent's own may be added
// to.
pub spec fn keeps_reasoning(before: Case, after: Case, point: Point) -> Bool {
  (before.reasoning.is_blank() or after.reasoning.starts_with(before.reasoning))
    and every route: Route {
      follows(after, point, "", route) == follows(before, point, "", route)
    }
}

// By `keeps`, the verdict changes in only one way, unless it's "Can't tell" before or after: "Not
// yet" can give way to "Covered" or "Yes", where all the integers already reached a case that isn't
// split.
pub proof fn keeps_verdict(before: Case, after: Case, was: Verdict, now: Verdict) {
  require every point: Point { keeps(before, after, point) }
  require is_true_of(was, before), is_true_of(now, after), was != :undecided, now != :undecided
  claim now == was or (was == :missed and now is :covered | :complete)
  claim if now is :covered | :complete {
    every point: Point {
      not before.condition.holds(point) or lands(before, point, true) or lands(before, point, false)
    }
  }

  // The harm to rule out is that reordering finishes a proof in which something was left to prove.
  claim if now == :complete {
    every point: Point {
      if before.condition.holds(point) {
        lands(before, point, true) and not lands(before, point, false)
      }
    }
  }

  prove every point: Point {
    after.condition.holds(point)
      == (lands(after, point, true) or lands(after, point, false) or slips(after, point))
  } by {
    cases.lands_or_slips(after, point)
  }
}

// `above` has the conditions that the parent inherits. The result is none if the new outline would
// do more than `keeps` and `keeps_reasoning` allow.
pub fn split_first_on(parent: Case, above: [Condition], variable: Char) -> Case? {
  claim if succeeds and result is some(reordered) {
    every point: Point {
      if admits(above, point) {
        keeps(parent, reordered, point) and keeps_reasoning(parent, reordered, point)
      }
    }
  }

  var budget = budgets.unlimited()
  inherited = regions.admitted(above, edit budget)
  reordered = regrouping.regroup(parent, inherited.within(parent.condition, edit budget), variable)
  if is_faithful(parent, reordered, inherited) { reordered } else { none }
}

fn is_faithful(before: Case, after: Case, inherited: Region) -> Bool {
  claim if succeeds and result {
    every point: Point {
      if inherited.has(point) {
        keeps(before, after, point) and keeps_reasoning(before, after, point)
      }
    }
  }

  var budget = budgets.unlimited()
  after.condition == before.condition
    and after.cases.is_empty() == before.cases.is_empty()
    and (before.reasoning.is_blank() or after.reasoning.starts_with(before.reasoning))
    and routes.are_same(before, after, inherited)
    and slipping(after, inherited).is_inside(slipping(before, inherited), edit budget)
}

// The inherited points that end up in a gap.
pub fn slipping(case: Case, inherited: Region) -> Region {
  claim if succeeds {
    every point: Point {
      result.has(point) == (inherited.has(point) and slips(case, point))
    }
  }

  if case.cases.is_empty() { return regions.nothing() }
  var budget = budgets.unlimited()
  allowed = inherited.within(case.condition, edit budget)
  var found = splits.gap(allowed, case.cases.map(child => child.condition))
  spec own = found
  for at, child in case.cases {
    invariant every point: Point {
      found.has(point)
        == (own.has(point)
          or (allowed.has(point) and any done in 0..at { slips(case.cases[done], point) }))
    }

    found.add_all(slipping(child, allowed), edit budget)
  }

  found
}

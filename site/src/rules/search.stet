// Finds an integer that passes a list of rules, or shows that there is none.
//
// Remainders repeat with a period, and a comparison only changes its answer at its constant. So a
// solution can be slid toward zero, a period at a time, until it's within one period of zero or of
// a constant. Only those stretches of the number line have to be searched.
import ./budgets { Budget, TooHard }
import ./conditions { Rule, passes }
import ./leaps { leap }

pub const max_period = 50_000

// The least common multiple of the rules' divisors.
pub fn period_of(rules: [Rule]) -> Int {
  claim if succeeds { 1 <= result <= max_period }
  claim if succeeds {
    every rule in rules { result % rule.divisor() == 0 }
  }

  var period = 1
  for rule in rules {
    divisor = rule.divisor()
    period *= divisor / period.gcd(divisor)
    if period > max_period { fail TooHard {} }
  }

  period
}

// How far from zero a rule's constant is.
fn landmark(rule: Rule) -> Int {
  if rule is :compare(_, constant) { constant.abs() } else { 0 }
}

// The least landmark that's further from zero than `start`.
fn landmark_after(rules: [Rule], start: Int) -> Int? {
  claim if result is some(next) { start < next <= conditions.max_constant }
  claim every rule in rules {
    landmark(rule) <= start or (result is some(next) and next <= landmark(rule))
  }

  var next: Int? = none
  for rule in rules {
    mark = landmark(rule)
    if mark > start and mark <= (next else mark) { next = mark }
  }

  next
}

spec fn has_none_within(rules: [Rule], distance: Int) -> Bool {
  every value: Int {
    if -distance < value < distance { not passes(rules, value) }
  }
}

// Returns the solution that's nearest to zero, and the positive one if two are as near.
pub fn solve(rules: [Rule], edit budget: Budget) -> Int? {
  claim if succeeds and result is some(value) {
    passes(rules, value) and has_none_within(rules, max(value, -value))
  }

  claim if succeeds and result is none {
    every value: i128 { not passes(rules, value) }
  }

  period = period_of(rules)
  steps_per_distance = budgets.overhead + rules.sum(budgets.steps_for)
  var start = 0, distance = 0
  loop {
    // The search has got at least as far as the latest landmark.
    invariant 0 <= start <= conditions.max_constant and start <= distance

    // Nothing that's nearer to zero passes.
    invariant has_none_within(rules, distance)

    while distance <= start + period {
      budget.spend(steps_per_distance)
      if passes(rules, distance) { return distance }
      if passes(rules, -distance) { return -distance }
      distance += max(1, min(leap(rules, distance, :up), leap(rules, -distance, :down)))
    }

    next = landmark_after(rules, start) else {
      prove every value: i128 { not passes(rules, value) } by {
        slides_to_searched(rules, period, start, value)
      }

      return none
    }

    prove every value: Int {
      if -next < value < next { not passes(rules, value) }
    } by {
      slides_to_searched(rules, period, start, value)
    }

    start = next
    distance = max(distance, start)
  }
}

// If the search has gone a period past `start`, nothing passes until the next landmark.
proof fn slides_to_searched(rules: [Rule], period: Int, start: Int, value: i128) {
  require 1 <= period <= max_period, 0 <= start <= conditions.max_constant
  require i128.min_value() <= value <= i128.max_value()
  require every rule in rules { period % rule.divisor() == 0 }
  require every rule in rules {
    landmark(rule) <= start or max(value, -value) < landmark(rule)
  }

  require has_none_within(rules, start + period + 1)
  claim not passes(rules, value)
  decreases max(value, -value)

  if max(value, -value) > start + period {
    nearer = if value > 0 { value - period } else { value + period }
    slides_to_searched(rules, period, start, nearer)

    // One period nearer to zero, the remainders are the same and no constant has been crossed.
    prove passes(rules, nearer) == passes(rules, value)
  }
}

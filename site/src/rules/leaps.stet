// Lets the search pass over a run of integers without trying each one.
import ./conditions { Constant, Divisor, Remainders, Rule, passes }

pub type Way = up | down

pub spec fn is_within_steps(other: Int, value: Int, way: Way, steps: Int) -> Bool {
  if way == :up { value <= other < value + steps } else { value - steps < other <= value }
}

// How many integers in a row, starting with `value`, are sure to fail one of the rules.
pub fn leap(rules: [Rule], value: Int, way: Way) -> Int {
  claim 0 <= result <= conditions.max_divisor
  claim every other: Int {
    if is_within_steps(other, value, way, result) { not passes(rules, other) }
  }

  var longest = 0
  for rule in rules {
    steps = match rule {
      :compare(:unequal, _) | :avoids(_) => 0
      :compare(_, constant) => if rule.holds(value) {
        0
      } else {
        steps_short_of(constant, value, way)
      }
      :leaves(listed) => steps_to(listed, value, way)
    }

    longest = max(longest, steps)
  }

  longest
}

// How many steps can be taken before a comparison with this constant might change its answer.
fn steps_short_of(constant: Constant, value: Int, way: Way) -> Int {
  ahead = if way == :up { constant - value } else { value - constant }
  if ahead < 0 { conditions.max_divisor } else { min(ahead, conditions.max_divisor) }
}

// How far it is from `value` to an integer that has one of these remainders.
fn steps_to(listed: Remainders, value: Int, way: Way) -> Int {
  claim 0 <= result <= listed.divisor
  claim every other: Int {
    if is_within_steps(other, value, way, result) {
      not listed.values.has(other.floor_mod(listed.divisor))
    }
  }

  current = value.floor_mod(listed.divisor)
  var fewest: Int = listed.divisor
  for at, wanted in listed.values {
    invariant every done in listed.values[..at] {
      fewest <= turn(current, done, listed.divisor, way)
    }

    fewest = min(fewest, turn(current, wanted, listed.divisor, way))
  }

  fewest
}

// How far a clock that has `divisor` hours turns to get from one hour to another.
fn turn(from: Int, to: Int, divisor: Divisor, way: Way) -> Int {
  require 0 <= from < divisor, 0 <= to < divisor

  steps = if way == :up { to - from } else { from - to }
  if steps < 0 { steps + divisor } else { steps }
}

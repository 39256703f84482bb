import ./conditions { Rule, leaves }

fn on_n(rule: Rule) -> Fact { Fact { variable: 'n', rule } }

test "remainders are written as congruences, or as even and odd" {
  expect fact(on_n(leaves(6, [1, 5]))) == "n ≡ 1, 5 (mod 6)"
  expect fact(on_n(leaves(3, [0]).opposite())) == "n ≢ 0 (mod 3)"
  expect fact(on_n(leaves(2, [0]))) == "n is even"
  expect fact(on_n(leaves(2, [0]).opposite())) == "n is odd"
  expect fact(on_n(leaves(2, [1]).opposite())) == "n is even"
}

test "two bounds on one variable make a range, and mixed clauses get parentheses" {
  low = on_n(:compare(:greater, -2))
  high = on_n(:compare(:at_most, 5))
  other = Fact { variable: 'm', rule: :compare(:less, 0) }
  expect condition(Condition { clauses: [[low, high], [other]] }) == "−2 < n ≤ 5 or m < 0"
  expect condition(Condition { clauses: [[low, other], [high]] }) == "(n > −2 and m < 0) or n ≤ 5"
}

// Only a link can bring a condition that has no clauses.
expect condition(Condition { clauses: [] }) == "never"

expect point(Point {}.moved('b', -4), ['a', 'b']) == "a = 0, b = −4"
expect listed(["a", "b", "c"]) == "a, b and c"

import ./conditions { Rule, leaves }

fn on_n(rule: Rule) -> Fact { Fact { term: :alone('n'), rule } }

test "remainders are written as congruences, or as even and odd" {
  expect fact(on_n(leaves(6, [1, 5]))) == "n ≡ 1, 5 (mod 6)"
  expect fact(on_n(leaves(3, [0]).opposite())) == "n ≢ 0 (mod 3)"
  expect fact(on_n(leaves(2, [0]))) == "n is even"
  expect fact(on_n(leaves(2, [0]).opposite())) == "n is odd"
  expect fact(on_n(leaves(2, [1]).opposite())) == "n is even"
}

test "two bounds on one variable make a range, and mixed clauses get parentheses" {
  low = on_n(:compare(:greater, -2))
  high = on_n(:compare(:at_most, 5))
  other = Fact { term: :alone('m'), rule: :compare(:less, 0) }
  expect condition(Condition { clauses: [[low, high], [other]] }) == "−2 < n ≤ 5 or m < 0"
  expect condition(Condition { clauses: [[low, other], [high]] }) == "(n > −2 and m < 0) or n ≤ 5"
}

// Only a link can bring a condition that has no clauses.
expect condition(Condition { clauses: [] }) == "never"

expect point(Point {}.moved('b', -4), ['a', 'b']) == "a = 0, b = −4"
expect listed(["a", "b", "c"]) == "a, b and c"

fn minus(one: Char, other: Char, rule: Rule) -> Fact {
  Fact { term: :difference(one, other), rule }
}

fn all_of(facts: Clause) -> Text { condition(Condition { clauses: [facts] }) }

test "a difference is written with a variable on each side" {
  expect fact(minus('a', 'b', :compare(:less, 0))) == "a < b"
  expect fact(minus('b', 'a', :compare(:at_least, 2))) == "b ≥ a + 2"
  expect fact(minus('a', 'b', :compare(:unequal, -1))) == "a ≠ b − 1"
  expect fact(minus('a', 'b', leaves(3, [0]))) == "a ≡ b (mod 3)"
  expect fact(minus('a', 'b', leaves(3, [2]).opposite())) == "a ≢ b + 2 (mod 3)"
  expect fact(minus('a', 'b', leaves(2, [1]))) == "a ≢ b (mod 2)"
  expect fact(minus('a', 'b', leaves(5, [1, 2]))) == "a − b ≡ 1, 2 (mod 5)"
  expect fact(Fact { term: :sum('a', 'b'), rule: :compare(:less, -3) }) == "a + b < −3"
  expect fact(Fact { term: :sum('a', 'b'), rule: leaves(2, [0]) }) == "a + b is even"
}

test "comparisons that lead from one to the next make a chain" {
  (less, equal, greater) =
    (Rule.compare(:less, 0), Rule.compare(:equal, 0), Rule.compare(:greater, 0))
  expect all_of([on_n(greater), minus('n', 'b', less), minus('c', 'b', greater)]) == "0 < n < b < c"
  expect all_of([minus('a', 'b', greater), minus('b', 'n', equal), on_n(greater)])
    == "a > b = n > 0"
  expect all_of([minus('b', 'a', less), minus('b', 'c', less)]) == "b < a and b < c"
  expect all_of([on_n(less), Fact { term: :alone('m'), rule: greater }]) == "n < 0 and m > 0"
  expect all_of([on_n(greater), on_n(:compare(:equal, 3))]) == "n > 0 and n = 3"
}

test "two bounds that meet make an equation" {
  at_most = minus('a', 'b', :compare(:at_most, 1))
  expect all_of([at_most, minus('a', 'b', :compare(:at_least, 1))]) == "a = b + 1"
  expect all_of([at_most, on_n(leaves(2, [1])), minus('b', 'a', :compare(:at_most, -1))])
    == "a = b + 1 and n is odd"
  expect all_of([minus('a', 'b', :compare(:at_least, 0)), at_most]) == "b ≤ a ≤ b + 1"
}

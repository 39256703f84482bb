fn accepted(rule: Rule) -> List<Int> { [-3, -2, -1, 0, 1, 2, 3].filter(n => rule.holds(n)) }

test "each comparison means what its symbol says" {
  expect accepted(:compare(:less, 1)) == [-3, -2, -1, 0]
  expect accepted(:compare(:at_most, 1)) == [-3, -2, -1, 0, 1]
  expect accepted(:compare(:equal, 1)) == [1]
  expect accepted(:compare(:unequal, 1)) == [-3, -2, -1, 0, 2, 3]
  expect accepted(:compare(:at_least, 1)) == [1, 2, 3]
  expect accepted(:compare(:greater, 1)) == [2, 3]
}

test "a negative number has the remainder that a mathematician would give it" {
  expect accepted(leaves(3, [2])) == [-1, 2]
  expect accepted(leaves(2, [1])) == [-3, -1, 1, 3]
  expect accepted(leaves(3, [0, 1]).opposite()) == [-1, 2]
}

test "a condition needs all the facts of any one clause" {
  positive = Fact { term: :alone('a'), rule: :compare(:greater, 0) }
  odd = Fact { term: :alone('b'), rule: leaves(2, [1]) }
  point = Point {}.moved('a', 5)
  expect not Condition { clauses: [[positive, odd]] }.holds(point)
  expect Condition { clauses: [[positive, odd]] }.holds(point.moved('b', -1))
  expect Condition { clauses: [[odd], [positive]] }.holds(point)
  expect variables_of([odd, positive, odd]) == ['a', 'b']
}

test "a relation is about the sum or the difference, however large that is" {
  point = Point {}.moved('a', 2).moved('b', 7)
  expect Term.sum('a', 'b').at(point) == 9 and Term.difference('a', 'b').at(point) == -5
  huge = Point {}.moved('a', Int.max_value()).moved('b', Int.max_value())
  expect Fact { term: :sum('a', 'b'), rule: :compare(:greater, 0) }.holds(huge)
}

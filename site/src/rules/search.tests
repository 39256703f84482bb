import ./conditions { Comparison, leaves }

fn solution(rules: [Rule]) -> Int? {
  var budget = budgets.unlimited()
  solve(rules, edit budget)
}

test "the search finds the solution that's nearest to zero" {
  expect solution([]) == 0
  expect solution([:compare(:unequal, 0)]) == 1
  expect solution([:compare(:less, -7), leaves(5, [1])]) == -9
  expect solution([leaves(3, [2]), leaves(5, [3]), leaves(7, [2])]) == 23
  expect solution([:compare(:greater, 1_000_000_000), leaves(1000, [0])]) == 1_000_001_000
  expect solution([:compare(:less, -1_000_000_000)]) == -1_000_000_001
}

test "the search knows that there's nothing between neighboring integers" {
  expect solution([:compare(:greater, 0), :compare(:less, 1)]) is none
  expect solution([leaves(4, [2]), leaves(6, [3])]) is none
  expect solution([:compare(:at_least, 1), :compare(:at_most, 4), leaves(5, [0])]) is none
}

test "the search gives up, and doesn't guess, when the remainders take too long to repeat" {
  expect solution([leaves(250, [249]), leaves(199, [198])]) == -1
  expect solution([leaves(997, [1]), leaves(991, [2])]) fails TooHard {}
}

type Small = Int where -20 <= it <= 20
type SmallDivisor = Int where 2 <= it <= 6

test "the search agrees with trying every small integer" (
  bounds: List<(Comparison, Small)>,
  remainders: List<(SmallDivisor, u8, Bool)>,
) {
  var rules = List<Rule>()
  for (comparison, constant) in bounds[..min(bounds.size, 3)] {
    rules.push(:compare(comparison, constant))
  }

  for (divisor, seed, is_wanted) in remainders[..min(remainders.size, 3)] {
    remainder = Int(seed) % divisor
    rules.push(
      if is_wanted { leaves(divisor, [remainder]) } else { leaves(divisor, [remainder]).opposite() }
    )
  }

  outward = List.filled_by(401, i => if i % 2 == 1 { (i + 1) / 2 } else { -(Int(i) / 2) })
  expect solution(rules) == outward.first_where(n => passes(rules, n))
}

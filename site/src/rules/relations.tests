import ./conditions { Comparison, Rule }
import ./notation
import ./parser { parse }
import ./regions

// Regions put a clause's facts to the search one at a time.
fn example(text: Str) -> Text {
  var budget = budgets.unlimited()
  condition = parse(text)
  point = regions.everything().within(condition, edit budget).example() else return "none"
  notation.point(point, conditions.variables_of(condition.facts()))
}

test "related variables get small integers, however large the constants are" {
  expect example("0 < a < b < c") == "a = 1, b = 2, c = 3"
  expect example("a != b") == "a = 0, b = 1"
  expect example("a + b = 7 and a - b = 1 and c odd") == "a = 4, b = 3, c = 1"
  expect example("a > 1000000000 and b > a + 1000000000") == "a = 1000000001, b = 2000000002"
  expect example("a >= b and a != b and a != b + 2 and a != b + 1") == "a = 0, b = −3"
}

test "no related variable fits between neighboring integers" {
  expect example("a < b < c < a + 2") == "none"
  expect example("a + b = 1 and a = b") == "none"
  expect example("a + b = 1 and b + c = 1 and a + c = 1") == "none"
  expect example("a < b < c < d < e < a + 5") == "a = 0, b = 1, c = 2, d = 3, e = 4"
}

test "remainders and comparisons are weighed together" {
  expect example("a even and b even and a < b < a + 2") == "none"
  expect example("a odd and b odd and a + b odd") == "none"
  expect example("a + b odd and b + c odd and a + c odd") == "none"
  expect example("a = b and 4 | a + b + 2 and a < 0") == "a = −1, b = −1"
  expect example("a ≡ b (mod 4) and b ≡ c (mod 3) and a < b < c < a + 7") == "none"
  expect example("999999999 < a and a ≡ b (mod 4) and b ≡ c (mod 3) and a < b < c < a + 8")
    == "a = 1000000009, b = 1000000013, c = 1000000016"
}

test "larger divisors are tried for a while, and then given up on" {
  expect example("a ≡ b + 7 (mod 1000) and b ≡ 499 (mod 1000)") == "a = −494, b = 499"
  expect example("a ≡ b (mod 50) and a + b odd") == "none"
  expect example("a ≡ b (mod 100) and a + b odd") fails TooHard {}
}

test "a variable that's tied to no other is no burden on those that are" {
  expect example("n mod 997 = 5 and a < b and a + b odd and c > d")
    == "a = 0, b = 1, c = 0, d = −1, n = 5"
}

// These variables are all different, and each is one of so many values.
fn pigeons(letters: Str, holes: Int) -> Text {
  all = letters.chars.list()
  ranges = all.map(it => "{1000000000 - holes} < {it} <= 1000000000")
  pairs = all.flat_map(one => all.filter(it => it > one).map(other => "{one} != {other}"))
  example((ranges + pairs).join(" and "))
}

test "a long search goes on to the end with five variables, and is given up with more" {
  expect pigeons("abcde", 4) == "none" and pigeons("abcde", 5) != "none"
  expect pigeons("abcdef", 5) == "none" and pigeons("abcdefgh", 8) != "none"
  expect pigeons("abcdefgh", 7) fails TooHard {}
}

test "there's no search among more than twelve variables that are tied together" {
  chain = "abcdefghijkl".chars.list().map(letter => "{letter}").join(" < ")
  expect example(chain).ends_with("k = 10, l = 11")
  expect example("{chain} < m") fails TooHard {}
}

type Letter = Int where 0 <= it <= 4
type Small = Int where -3 <= it <= 3
data Pick { one: Letter, other: Letter, is_sum: Bool }

fn Pick.term(self, letters: [Char]) -> Term {
  (one, other) = (letters[@one % letters.size], letters[@other % letters.size])
  if one == other {
    :alone(one)
  } else if @is_sum {
    :sum(one, other)
  } else {
    :difference(one, other)
  }
}

// Adds the facts one by one, and skips each that would leave no point of the box. It's shifted to
// be around `center`.
fn expect_to_agree(letters: [Char], reach: Int, center: Int, wanted: [(Term, Rule)]) {
  var budget = budgets.unlimited()
  var points: List<Point> = [Point {}], region = regions.everything()
  for letter in letters {
    points = points.flat_map(point => {
      List.filled_by(2 * reach + 1, at => point.moved(letter, center + at - reach))
    })

    region = region.within(parse("{center - reach} <= {letter} <= {center + reach}"), edit budget)
  }

  middle = points[points.size / 2]
  for (term, rule) in wanted[..min(wanted.size, 16)] {
    var fact = Fact { term, rule }
    if rule is :compare(comparison, constant) {
      fact.rule = :compare(comparison, conditions.Constant(Int(term.at(middle)) + constant))
    }

    (fewer, narrower) =
      (points.filter(point => fact.holds(point)), region.within_clause([copy fact], edit budget))
    expect narrower.is_empty() == fewer.is_empty()
    if not fewer.is_empty() { (points, region) = (fewer, narrower) }
  }
}

test "a search among five variables agrees with trying every point of a box" (
  picks: List<(Pick, Comparison, Small)>,
  is_far: Bool,
) {
  letters = "abcde".chars.list()
  wanted = picks.map(((pick, comparison, by)) => (pick.term(letters), Rule.compare(comparison, by)))
  expect_to_agree(letters, 2, if is_far { -499_999_990 } else { 0 }, wanted)
}

table Modulus | divisor: conditions.Divisor {
  two         | 2
  three       | 3
  four        | 4
  six         | 6
  twelve      | 12
}

type Saying = bound(Comparison, Small) | remainder(Modulus, u8, Bool)

test "a search among three variables with remainders agrees with trying every point of a box" (
  picks: List<(Pick, Saying)>,
  is_far: Bool,
) {
  letters = "abc".chars.list()
  wanted = picks.map(((pick, saying)) => {
    rule: Rule = match saying {
      :bound(comparison, by) => :compare(comparison, by)
      :remainder(modulus, seed, is_wanted) => {
        leaving = conditions.leaves(modulus.divisor, [Int(seed) % modulus.divisor])
        if is_wanted { leaving } else { leaving.opposite() }
      }
    }

    (pick.term(letters), rule)
  })

  expect_to_agree(letters, 7, if is_far { 499_999_990 } else { 0 }, wanted)
}

import ./notation
import ./parser { parse }
import ./samples { Sketch }
import ./wording/weighing { weight }

fn draft(assumption: Str, branches: [Str]) -> Text {
  found = remaining_case([parse(assumption)], branches.map(text => parse(text)))
  notation.condition(found else return "none")
}

test "a draft is worded as a person would word it" {
  expect draft("always", ["n > 0", "n < 0"]) == "n = 0"
  expect draft("always", ["n even"]) == "n is odd"
  expect draft("always", ["n = 0"]) == "n ≠ 0"
  expect draft("always", ["n < 0", "n = 0", "n = 1"]) == "n > 1"
  expect draft("always", ["n > 9", "n = 9"]) == "n < 9"
  expect draft("always", ["n > 9", "n < 0"]) == "0 ≤ n ≤ 9"
  expect draft("always", ["0 <= n <= 9"]) == "n < 0 or n > 9"
  expect draft("always", ["3 | n"]) == "n ≢ 0 (mod 3)"
  expect draft("always", ["3 | n", "n mod 3 = 1"]) == "n ≡ 2 (mod 3)"
  expect draft("always", ["2 | n", "3 | n"]) == "n ≡ 1, 5 (mod 6)"
  expect draft("always", ["2 | n", "3 | n", "n % 4 = 1", "n % 6 = 5"]) == "n ≡ 7 (mod 12)"
  expect draft("always", ["a even and b even", "a odd"]) == "a is even and b is odd"
  expect draft("always", ["a > 0 and b > 0"]) == "a ≤ 0 or b ≤ 0"
  expect draft("always", ["n odd", "n even"]) == "none"
}

test "a draft that relates variables is worded as a person would word it" {
  for (assumption, branches, wanted) in [
    ("always", "a < b; a > b", "a = b"),
    ("always", "b > a; b + 1 <= a", "a = b"),
    ("always", "a = b", "a ≠ b"),
    ("always", "a = b; a > b", "a < b"),
    ("always", "a >= b + 1", "a ≤ b"),
    ("always", "a + b <= -1", "a + b ≥ 0"),
    ("always", "b <= a + 2", "b > a + 2"),
    ("always", "b <= a; b >= a + 9", "a < b < a + 9"),
    ("always", "a - b = 0, 1, 2", "a < b or a > b + 2"),
    ("always", "a + b even", "a + b is odd"),
    ("always", "a ≡ b (mod 3); a ≡ b + 1 (mod 3)", "a ≡ b + 2 (mod 3)"),
    ("always", "a > b; b > c; c > a", "a = c = b"),
    ("always", "c <= 0; c >= a; a >= b", "0 < c < a < b"),
    ("always", "a <= b and a <= c; b < a and b < c; c < a and c < b", "a > b = c"),
    ("always", "a < b and c > 0; a > b; a = b and c > 0", "c ≤ 0 and a ≤ b"),
    ("always", "a > b and c > 0; a = b; a < b and c > 0", "c ≤ 0 and a ≠ b"),
    ("always", "a + b > 0; a + b < 0; a != b", "a = 0 and b = 0"),
    ("a <= b", "a < b", "a = b"),
    ("a <= b <= c", "a < c", "a = c"),
    ("a odd and b odd", "a ≡ b (mod 4); a + b odd", "a ≢ b (mod 4)"),
    ("1000000 <= a < b", "a > 1000000; b > a + 1", "b = 1000001"),
  ] {
    expect (branches, draft(assumption, branches.split(';').list())) == (branches, wanted)
  }
}

test "a draft uses what's inherited, but doesn't repeat it" {
  expect draft("n odd", ["n mod 4 = 1"]) == "n ≡ 3 (mod 4)"
  expect draft("3 ∤ n", ["n even"]) == "n is odd"
  expect draft("n >= 0 and m > 5", ["n > 0"]) == "n = 0"
  expect draft("a odd or b odd", ["a odd"]) == "a is even"
  expect draft("1 <= n <= 9", ["2 | n", "3 | n", "n < 2"]) == "n = 5 or n = 7"
}

test "a draft goes around values that are listed in a row, unless that's longer" {
  run = ["n = 0", "n = 1", "n = 2"]
  expect draft("always", run[..2]) == "n ≠ 0 and n ≠ 1"
  expect draft("always", run + ["n = 7"]) == "n < 0 or (n > 2 and n ≠ 7)"
  expect draft("always", run + ["n = 4", "n = 5", "n = 6"]) == "n < 0 or n = 3 or n > 6"
  expect draft("n even", ["n = 0", "n = 2", "n = 4"]) == "n < 0 or n > 4"
  expect draft("always", run + ["m > 0"]) == "m ≤ 0 and n ≠ 0 and n ≠ 1 and n ≠ 2"
}

test "a gap keeps its draft if going around each run would take too many alternatives" {
  listed = List.filled_by(240, at => parse("n = {at + at / 4}"))
  expect remaining_case([], listed)?.clauses.size == 1
}

test "a draft near the largest constant can still be written" {
  expect draft("n > 999999999", ["n even"]) == "n is odd"
  expect draft("always", ["n <= 1000000000"]) == "n > 1000000000"
}

test "trimming takes one case's integers out of another" {
  rest = trimmed([], parse("n >= 0"), parse("n <= 0"))
  expect rest.map(it => notation.condition(it)) == "n > 0"
  expect trimmed([], parse("4 | n"), parse("n even")) is none
}

test "a conflict names only the assumptions that clash" {
  clash = conflict([parse("n > 0"), parse("n odd"), parse("m < 9"), parse("n mod 4 = 2")])
  expect clash.map(it => notation.condition(it)) == ["n is odd", "n ≡ 2 (mod 4)"]
}

test "a draft fills the gap exactly, even after it's written out and read back" (
  assumption: Sketch,
  first: Sketch,
  second: Sketch,
) {
  branches = [first.condition(), second.condition()]
  found = remaining_case([assumption.condition()], branches) else return
  again = parse(notation.condition(found))
  for point in samples.points().filter(point => assumption.condition().holds(point)) {
    expect again.holds(point) == not branches.any(branch => branch.holds(point))
  }
}

test "a draft comes in time after as many listed values as an outline can have" {
  set_time_limit(30s)
  listed = List.filled_by(299, at => parse("n = {at + 1}"))
  expect remaining_case([parse("n >= 1")], listed) == parse("n > 299")
}

// Ranges with `width` integers left out after each but the last.
fn draft_between_ranges(holes: Int, width: Int) -> Condition? {
  ranges = List.filled_by(holes + 1, at => parse("{10 * at} <= n < {10 * at + 10 - width}"))
  remaining_case([parse("0 <= n <= {10 * holes}")], ranges)
}

test "a gap has a draft if 50 alternatives will do, even where a person would list more" {
  width = each(1, 2, 3, 4)
  expect draft_between_ranges(50, width)?.clauses.size == 50
  expect draft_between_ranges(51, width) fails TooHard {}
}

test "a gap has a draft only if it's in 500 pieces or fewer" {
  (count, wanted) = each((500, some(parse("b <= 0"))), (501, none))
  var budget = budgets.unlimited()
  allowed =
    regions.admitted([parse("a = {List.filled_by(count, at => "{at}").join(", ")}")], edit budget)
  gap = allowed.outside(parse("b > 0"), edit budget)
  found = worded(gap, allowed, edit budget) catch TooHard {} { none }
  expect found == wanted
}

test "once the steps run out, a gap is drafted piece by piece, if it has few enough" {
  var enough = budgets.of(max_steps), none_left = budgets.of(0)
  gap = regions.everything().outside(parse("n > 9 or n = 9"), edit enough)
  expect worded(gap, regions.everything(), edit enough) == parse("n < 9")
  expect worded(gap, regions.everything(), edit none_left) == parse("n <= 9 and n != 9")

  pieces =
    regions.admitted([parse("n = {List.filled_by(51, at => "{at}").join(", ")}")], edit enough)
  expect worded(pieces, regions.everything(), edit none_left) fails TooHard {}
}

type Start = Int where -20 <= it <= 20
type Length = Int where 3 <= it <= 12

test "values in a row are drafted as briefly as their range, in whatever order they're listed" (
  start: Start,
  length: Length,
  first: u8,
  has_second_run: Bool,
) {
  starts: List<Int> = if has_second_run { [start, 40] } else { [start] }
  values =
    starts.flat_map(from => List.filled_by(length, at => "n = {from + (at + first) % length}"))
  ranges = starts.map(from => "{from} <= n < {from + length}")
  (listed, ranged) = (parse(draft("always", values)), parse(draft("always", ranges)))
  expect weight(listed.clauses) <= weight(ranged.clauses)
}

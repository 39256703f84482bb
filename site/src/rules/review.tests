import ./drafts
import ./notation
import ./ranking
import ./reports { Status }
import ./samples { CaseSketch, Sketch, outline, statuses }

fn missed(report: Report, variables: [Char]) -> List<Text> {
  report.missed.map(point => notation.point(point, variables))
}

test "positive and negative miss zero, however well they're proved" {
  report = review(outline("always\n  n > 0 ✓\n  n < 0 ✓"))
  expect statuses(report) == [:has_gap, :marked, :marked]
  expect missed(report, ['n']) == ["n = 0"]
}

test "missed integers vary over all the proof's variables, and not just those in the split" {
  report = review(outline("always\n  a odd\n    b > 0"))
  expect missed(report, ['a', 'b']) == ["a = 0, b = 0", "a = 2, b = 1", "a = −2, b = −1"]

  wide = review(outline("always\n  a != 0\n    b > 0 and c > 0 and d > 0 and e > 0"))
  expect ranking.unvaried("abcde".chars.list(), wide.missed) == ['a']
  mentioned = review(outline("a > 0 and b > 0 and c > 0 and d > 0\n  e != 0"))
  expect ranking.unvaried("abcde".chars.list(), mentioned.missed) == ['e']
}

test "other variables vary too in a gap that's found by trial, and don't shorten its reach" {
  hard = "n mod 997 = 400 and n mod 991 = 400"
  report = review(outline("always\n  n != 100 (mod 977)\n    m > 0\n  {hard}"))
  expect missed(report, ['m', 'n']) == ["m = 0, n = 100", "m = 1, n = 100", "m = −1, n = 100"]
}

test "a case inherits what's assumed above it" {
  report = review(outline("n > 1\n  n odd\n    n mod 4 = 1 ✓\n    n mod 4 = 2\n  n even ✓"))
  expect statuses(report) == [:waiting, :has_gap, :marked, :impossible, :marked]
  expect missed(report.cases[0], ['n']) == ["n = 3", "n = 7", "n = 11"]
}

test "an impossible case needs no mark, and a possible one does" {
  expect review(outline("n > 0\n  n > 0 ✓\n  n < 0")).status == :complete
  expect review(outline("n > 0\n  n > 0 ✓\n  n = 5")).status == :waiting
}

test "a mark on a case that has been split doesn't count" {
  expect review(outline("always ✓\n  n odd ✓\n  n even")).status == :waiting
  expect review(outline("always ✓\n  n odd ✓")).status == :has_gap
}

test "an overlap is reported only where the parent allows it, and doesn't spoil the proof" {
  report = review(outline("n != 5\n  n <= 0 ✓\n  0 <= n <= 5 ✓\n  n >= 5 ✓"))
  expect report.overlaps.map(it => (it.earlier, it.later, it.example.at('n'))) == [(0, 1, 0)]
  expect report.status == :complete
}

test "what's too hard to decide is never complete" {
  report = review(outline("always\n  n mod 997 = 1 ✓\n  n mod 991 = 2 ✓\n  n != 0 ✓\n  n = 0 ✓"))
  expect report.status == :undecided
}

test "a search among related variables that's given up on proves nothing" {
  hard = "a ≡ b (mod 100) and a + b odd"
  expect statuses(review(outline("always\n  {hard}\n  always ✓")))
    == [:undecided, :undecided, :marked]

  // Small integers are still tried.
  report = review(outline("a ≡ b (mod 100)\n  a + b odd ✓\n  a != 7 ✓"))
  expect report.status == :has_gap and missed(report, ['a', 'b']) == ["a = 7, b = 7"]
}

// This judges by trying every point, and shares nothing with regions.
fn plain_statuses(case: Case, inherited: [Point]) -> List<Status> {
  allowed = inherited.filter(point => case.condition.holds(point))
  below = case.cases.map(child => plain_statuses(child, allowed))
  var status = Status.complete
  if below.any(it => it[0] is :unproved | :has_gap | :waiting) { status = :waiting }
  if allowed.any(point => not case.cases.any(it => it.condition.holds(point))) { status = :has_gap }
  if case.cases.is_empty() {
    status = if case.is_marked { :marked } else { :unproved }
  }

  if allowed.is_empty() { status = :impossible }
  [status] + below.flat_map(it => it)
}

test "each case's status agrees with trying every point" (
  assumption: Sketch?,
  sketches: List<CaseSketch>,
) {
  root = samples.generated(assumption, sketches)
  expect statuses(review(root)) == plain_statuses(root, samples.points())
}

test "a split into a hundred remainders is judged, and drafted" {
  cases = List.filled_by(99, remainder => "\n  n mod 100 = {remainder} ✓").join("")
  report = review(outline("n > 0{cases}"))
  expect missed(report, ['n']) == ["n = 99", "n = 199", "n = 299"] and report.overlaps.is_empty()
  draft = drafts.remaining_case(report.assumptions, report.cases.map(it => it.condition))
  expect draft.map(it => notation.condition(it)) == "n ≡ 99 (mod 100)"
}

// Any two of these divisors have a common multiple that's too large to search.
table Prime | divisor: Int {
  first     | 983
  second    | 991
  third     | 997
}

type Small = Int where -100 <= it <= 100

fn expect_small_gaps_shown(report: Report, case: Case, inherited: [Point]) {
  allowed = inherited.filter(point => case.condition.holds(point))
  in_gap = allowed.filter(point => not case.cases.any(child => child.condition.holds(point)))
  if not case.cases.is_empty() and not in_gap.is_empty() { expect report.status == :has_gap }
  for at, child in case.cases { expect_small_gaps_shown(report.cases[at], child, allowed) }
}

test "however intricate a split is, it has a gap if it misses one of −100 to 100" (
  lost: Small,
  assumed: List<Prime>,
  splitting: List<Prime>,
  is_nested: Bool,
) {
  set_time_limit(120s)

  // The assumption rules out only 500, and the cases only take what's far away, or isn't `lost`.
  assumption = (["n != 500"] + assumed.map(it => "n mod {it.divisor} != 500")).join(" and ")
  cases = splitting[..min(splitting.size, 3)].map(it => "n mod {it.divisor} = 400")
    + ["n != {lost} (mod 977)"]
  indent = if is_nested { "\n    " } else { "\n  " }
  middle = if is_nested { "\n  always" } else { "" }
  root = outline("{assumption}{middle}{indent}{cases.join(indent)}")
  line = List.filled_by(201, at => Point {}.moved('n', at - 100))
  expect_small_gaps_shown(review(root), root, line)
}

import ./parser { parse }
import ./samples { CaseSketch, Sketch, outline, undecidable }

fn after(text: Str, changes: [Change]) -> Text {
  var it = Proof("", outline(text))
  for change in changes { it = it.after(change) }
  samples.written(it.root)
}

test "cases are added, written in, marked, moved and removed" {
  changes: List<Change> = [
    :add(0, [parse("n < 0"), parse("n = 0"), parse("n > 0")]),
    :add(3, [parse("n odd")]),
    :write(4, "Why."),
    :mark(4, true),
    :move(3, 0),
    :remove(1),
  ]

  expect after("always", changes) == "always\n  n > 0\n    n is odd: Why. ✓\n  n = 0"
}

test "a case that gains integers loses its mark, and one that doesn't keeps it" {
  before = "always\n  n > 0\n    n odd ✓\n    n even ✓"
  expect after(before, [:recondition(1, parse("n >= 0"))])
    == "always\n  n ≥ 0\n    n is odd ✓\n    n is even"
  expect after(before, [:recondition(1, parse("n > 5"))])
    == "always\n  n > 5\n    n is odd ✓\n    n is even ✓"
}

test "integers that the parent rules out aren't a gain, until the parent lets them in" {
  before = "n > 0\n  0 < n < 9 ✓"
  expect after(before, [:recondition(1, parse("n < 9"))]) == "n > 0\n  n < 9 ✓"
  expect after(before, [:recondition(1, parse("n < 9")), :recondition(0, parse("always"))])
    == "always\n  n < 9"
}

test "a case inherits from every case above it, and not just from the nearest" {
  before = "n > 0\n  n odd\n    n < 99\n      0 < n < 9 and n odd ✓"
  expect after(before, [:recondition(3, parse("n < 9"))]).ends_with("      n < 9 ✓")
  expect after(before, [:recondition(3, parse("n < 10"))]).ends_with("      n < 10")
}

test "a reordering deep in the outline uses all that's inherited, and leaves the rest alone" {
  before = """
    b > 0: Top.
      a = 0: Zero. ✓
      a > 0
        a < 9
          a odd
            b < 0: Never.
            b odd ✓
    """

  expect after(before, [:split_first_on(3, 'b')]) == """
    b > 0: Top.
      a = 0: Zero. ✓
      a > 0
        a < 9: From the case “b < 0”: Never.
          b is odd
            a is odd ✓
    """
}

// For each case that isn't split, its mark and the points that reach it.
fn ends(case: Case, inherited: [Point]) -> List<(Bool, List<Point>)> {
  reaching = inherited.filter(point => case.condition.holds(point))
  if case.cases.is_empty() { return [(case.is_marked, reaching)] }
  case.cases.flat_map(child => ends(child, reaching))
}

test "a new condition takes the marks from just the cases that gain integers" (
  assumption: Sketch?,
  sketches: List<CaseSketch>,
  sketch: Sketch,
) {
  set_time_limit(120s)
  before = Proof("", samples.generated(assumption, sketches))
  points = samples.points()
  was = ends(before.root, points)
  for id in before.root.ids() {
    for at, (is_marked, reaching) in ends(
      before.after(:recondition(id, sketch.condition())).root,
      points,
    ) {
      expect is_marked == (was[at].0 and reaching.all(point => was[at].1.has(point)))
    }
  }
}

test "a condition that's too intricate to compare takes the marks away" {
  hard = undecidable('n')
  expect not after("always\n  {hard} ✓", [:recondition(1, parse("n > 0"))]).contains("✓")
  expect not after("always\n  n > 0\n    {hard} ✓", [:recondition(1, parse("always"))])
    .contains("✓")
}

test "a mark that a link gave to a split case doesn't count once its cases are removed" {
  expect after("always ✓\n  n odd", [:remove(1)]) == "always"
}

test "splitting a case takes its mark away for good" {
  expect after("always ✓", [:add(0, [parse("n odd")]), :remove(1)]) == "always"
}

test "a change to a case that has gone is refused" {
  expect after("always\n  n odd", [:remove(1), :remove(1)]) fails Refusal.no_such_case
  expect after("always", [:remove(0)]) fails Refusal.no_such_case
}

test "an outline can't grow past its limits" {
  odd = parse("n odd")
  expect after("always", [:add(0, List.filled(300, odd))]).lines().size == 301
  expect after("always", [:add(0, List.filled(301, odd))]) fails Refusal.too_large
  nested = List.filled_by(9, id => Change.add(id, [copy odd]))
  expect after("always", nested[..8]).lines().size == 9
  expect after("always", nested) fails Refusal.too_large
}

test "a reordering that would leave no cases is refused" {
  expect after("a > 0\n  a < 0 and b odd", [:split_first_on(0, 'b')]) fails Refusal.cannot_reorder
}

test "a reordering that's too intricate to check is refused as such" {
  hard = "always\n  a odd and b mod 997 = 5\n  a even and b mod 991 = 7"
  expect after(hard, [:split_first_on(0, 'b')]) fails Refusal.too_hard
}

test "cases can still be added after others were removed" {
  changes: List<Change> = [:remove(1), :remove(2), :add(0, [parse("n < 0"), parse("n = 0")])]
  expect after("always\n  n odd\n  n even\n  n > 0", changes) == "always\n  n > 0\n  n < 0\n  n = 0"
}

test "a proof reads back from JSON, unless two cases share an id" {
  saved = Proof("Claim", outline("n > 0\n  n mod 3 = 1, 2: Why. ✓\n  3 | n"))
  text = json.encode_deep(saved)
  expect json.try_decode<Proof>(text) == saved
  expect json.try_decode<Proof>(text.replace(`"id":2`, `"id":1`)) is none
}

import ./review
import ./samples { CaseSketch, Fate, Sketch, fate, outline }

fn reordered(text: Str, variable: Char) -> Text {
  samples.written(split_first_on(outline(text), [], variable) else return "refused")
}

const parities = """
  always
    a is even: Write a = 2j.
      b is even: One. ✓
      b is odd: Two.
    a is odd
      b is even: Three. ✓
      b is odd: Four. ✓
  """

test "two levels change places, and each case keeps its reasoning and its mark" {
  expect reordered(parities, 'b') == """
    always
      b is even
        a is even: Write a = 2j. / One. ✓
        a is odd: Three. ✓
      b is odd
        a is even: Write a = 2j. / Two.
        a is odd: Four. ✓
    """
}

test "a case that stays split keeps its own reasoning" {
  before = """
    always
      a > 0: Here |a| = a.
        a is even
          b > 0: One.
          b <= 0: Two.
        a is odd: Three.
      a <= 0: Four.
    """

  expect reordered(before, 'b') == """
    always
      b > 0
        a > 0: Here |a| = a.
          a is even: One.
          a is odd: Three.
        a ≤ 0: Four.
      b ≤ 0
        a > 0: Here |a| = a.
          a is even: Two.
          a is odd: Three.
        a ≤ 0: Four.
    """
}

test "a variable that's already first isn't offered" {
  expect choices(outline(parities)) == ['b']
  expect choices(outline("always\n  a > 0 and b > 0")) == ['a', 'b']
  expect choices(outline("b > 0\n  a > 0\n    a odd")) == []
}

test "a variable that has no facts of its own isn't offered" {
  expect choices(outline("a > 0\n  a < b\n  a >= b")) == []
  expect choices(outline("a > 0\n  a < b\n    b odd\n  a >= b")) == ['b']
}

test "a tie stays below, and goes only where it's impossible or says nothing new" {
  before = """
    a >= 0
      a < b or c = 0: One.
      a >= b and c != 0
        b > 0: Two.
        b <= 0: Three.
    """

  expect reordered(before, 'b') == """
    a ≥ 0
      b > 0
        a < b or c = 0: One.
        a ≥ b and c ≠ 0: Two.
      b ≤ 0
        c = 0: One.
        c ≠ 0: Three.
    """
}

test "a tie that says nothing new stays if it's all that a case has left" {
  expect reordered("a > 0\n  a > b and b < 0: One.\n  a odd: Two.", 'b') == """
    a > 0
      b < 0
        a > b: One.
        a is odd: Two.
      b ≥ 0
        a is odd: Two.
    """
}

test "values that a relation rules out get no case, and no mention" {
  before = "0 < a < b\n  a odd\n    b < 0\n    0 <= b <= 5: Low.\n    b > 5: High."
  expect reordered(before, 'b') == """
    0 < a < b
      b ≤ 5
        a is odd: Low.
      b > 5
        a is odd: High.
    """
}

test "a case that ignores the variable is copied, and a gap stays a gap" {
  expect reordered("always\n  a = 0: Zero. ✓\n  a != 0\n    b > 0: Up. ✓", 'b') == """
    always
      b > 0
        a = 0: Zero. ✓
        a ≠ 0: Up. ✓
      b ≤ 0
        a = 0: Zero. ✓
    """
}

test "values that lead to the same cases share one" {
  expect reordered("b >= -9\n  a odd and 0 <= b <= 5 ✓\n  a even", 'b') == """
    b ≥ −9
      0 ≤ b ≤ 5
        a is odd ✓
        a is even
      b < 0 or b > 5
        a is even
    """
}

test "what was written in an impossible case isn't lost" {
  expect reordered("b > 0\n  a odd\n    b odd: Yes.\n    b < 0: Never.", 'b') == """
    b > 0: From the case “b < 0”: Never.
      b is odd
        a is odd: Yes.
    """
}

test "an impossible case's words aren't lost for being part of another case's reasoning" {
  expect reordered("b > 0: Top.\n  a odd\n    b odd: See Lemma 12\n    b < 0: See Lemma 1", 'b')
    == """
      b > 0: Top. / From the case “b < 0”: See Lemma 1
        b is odd
          a is odd: See Lemma 12
      """
}

fn verdict(root: Case) -> Verdict { verdicts.verdict_for(review.review(root)) }

fn verdicts_around(text: Str) -> (Verdict, Verdict) {
  before = outline(text)
  (verdict(before), verdict(split_first_on(before, [], 'b') else panic("it was refused")))
}

test "a gap closes only if another case has its integers" {
  first = "always\n  a >= 0\n    b >= 0 ✓\n    b < 0"
  rest = "\n  a < 0 ✓\n  a = 0\n    b > 0 ✓"
  expect verdicts_around("{first} ✓{rest}") == (Verdict.missed, Verdict.complete)
  expect verdicts_around("{first}{rest}") == (Verdict.missed, Verdict.covered)
  expect verdicts_around("{first.replace("a >= 0", "a > 0")} ✓{rest}")
    == (Verdict.missed, Verdict.missed)
}

test "the check refuses an outline that does more than a reordering may" {
  before = outline("n >= 0\n  n odd ✓\n  n = 0")
  for (text, is_allowed) in [
    ("n >= 0\n  n < 1\n  n > 0\n    n odd ✓", true),
    ("n >= 0\n  n > 1 and n odd ✓\n  n = 0", false),  // A mark is lost.
    ("n >= 0\n  n > 0 ✓\n  n = 0", false),  // A mark is gained.
    ("n >= 0\n  n odd ✓\n  n even", false),  // A real gap is filled.
    ("n >= 0\n  n odd ✓\n  n = 0\n  n odd\n    n = 1 ✓", false),  // A gap is opened.
    ("n > -1\n  n odd ✓\n  n = 0", false),  // The parent's own condition changes.
  ] {
    expect is_faithful(before, outline(text), regions.everything()) == is_allowed
  }

  expect not is_faithful(outline("always\n  always ✓"), outline("always ✓"), regions.everything())
}

test "the check refuses an outline that parts integers from their reasoning" {
  before = outline("always: Top.\n  n > 0: Up.\n    n odd: Odd. ✓\n    n even")
  for (text, is_allowed) in [
    ("always: Top. More.\n  n > 0: Up.\n    n even\n    n odd: Odd. ✓", true),
    ("always: Top.\n  n > 0 and n even: Up.\n  n odd: Up.\n    n > 0: Odd. ✓", true),
    ("always: Top.\n  n > 0 and n even\n  n odd: Up.\n    n > 0: Odd. ✓", false),  // Some lose it.
    ("always: Top. Up.\n  n > 0\n    n odd: Odd. ✓\n    n even", false),  // It moves up.
    ("always: Top.\n  n > 0: Up.\n    n odd ✓\n    n even: Odd.", false),  // Others get it.
    ("always\n  n > 0: Up.\n    n odd: Odd. ✓\n    n even", false),  // The parent's goes.
  ] {
    expect is_faithful(before, outline(text), regions.everything()) == is_allowed
  }
}

test "any outline that covers something can be reordered, and loses nothing" (
  assumption: Sketch?,
  sketches: List<CaseSketch>,
) {
  set_time_limit(120s)
  before = Case { ..samples.generated(assumption, sketches), reasoning: "<top>" }
  points = samples.points()
  if choices(before).is_empty() { return }
  if points.all(
    point => not fate(before, point).is_marked and not fate(before, point).is_unmarked
  ) {
    return
  }

  after = split_first_on(before, [], 'b') else panic("it was refused")
  expect after.cases.all(case => case.condition.facts().all(fact => fact.term == :alone('b')))
  for point in points {
    (was, now) = (fate(before, point), fate(after, point))
    expect now == was or now == Fate { ..was, is_missed: false }
  }

  expect verdict(after) == verdict(before)
    or (verdict(before) == :missed and verdict(after) is :covered | :complete)
  expect before.flattened().all(case => samples.written(after).contains(case.reasoning))
}

// For each way that the integers have to a case that isn't split, what they pass, and then its
// mark.
fn passages(case: Case, point: Point) -> List<Text> {
  if not case.condition.holds(point) { return [] }
  if case.cases.is_empty() {
    return ["{case.reasoning}{if case.is_marked { "✓" } else { "" }}".replace("\n", "")]
  }

  words = case.reasoning.replace("\n", "")
  case.cases.flat_map(child => passages(child, point)).map(rest => words + rest)
}

test "integers pass the same reasoning, in the same order, after a reordering" (
  assumption: Sketch?,
  sketches: List<CaseSketch>,
) {
  set_time_limit(120s)
  before = Case { ..samples.generated(assumption, sketches), reasoning: "<top>" }
  points = samples.points()
  if before.cases.is_empty() or points.all(point => passages(before, point).is_empty()) { return }

  after = split_first_on(before, [], 'b') else panic("it was refused")
  expect after.reasoning.starts_with("<top>")
  for point in points {
    was = before.cases.flat_map(child => passages(child, point))
    now = after.cases.flat_map(child => passages(child, point))
    if before.condition.holds(point) {
      expect was.all(it => now.has(it)) and now.all(it => was.has(it))
    }
  }
}

test "a small outline can be reordered however much its alternatives overlap" {
  before = outline("""
    a odd or a even
      a odd or a <= 0
        a != 0 or 3 | a or a odd
          a = 0 and 3 ∤ a or a even
          a != 0 or 3 ∤ b ✓
          b mod 3 = 1 or a > 0 or a = 0 ✓
          b mod 3 != 1 and a <= 0 or a != 0 ✓
          a <= 0 or b even or 4 | b ✓
          a > 0 and b odd or 4 ∤ b ✓
        a <= 0 or b < 0
    """)

  expect split_first_on(before, [], 'b') is not none
}

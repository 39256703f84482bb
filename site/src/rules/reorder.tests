import ./samples { Entry, Sketch, outline }

fn reordered(text: Str, variable: Char) -> Text {
  samples.written(split_first_on(outline(text), [], variable) else return "refused")
}

const parities = """
  always
    a is even: Write a = 2j.
      b is even: One. ✓
      b is odd: Two.
    a is odd
      b is even: Three. ✓
      b is odd: Four. ✓
  """

test "two levels change places, and each case keeps its reasoning and its mark" {
  expect reordered(parities, 'b') == """
    always
      b is even
        a is even: Write a = 2j. / One. ✓
        a is odd: Three. ✓
      b is odd
        a is even: Write a = 2j. / Two.
        a is odd: Four. ✓
    """
}

test "a variable that's already first isn't offered" {
  expect choices(outline(parities)) == ['b']
  expect choices(outline("always\n  a > 0 and b > 0")) == ['a', 'b']
  expect choices(outline("b > 0\n  a > 0\n    a odd")) == []
}

test "a case that ignores the variable is copied, and a gap stays a gap" {
  expect reordered("always\n  a = 0: Zero. ✓\n  a != 0\n    b > 0: Up. ✓", 'b') == """
    always
      b > 0
        a = 0: Zero. ✓
        a ≠ 0: Up. ✓
      b ≤ 0
        a = 0: Zero. ✓
    """
}

test "values that lead to the same cases share one" {
  expect reordered("b >= -9\n  a odd and 0 <= b <= 5 ✓\n  a even", 'b') == """
    b ≥ −9
      0 ≤ b ≤ 5
        a is odd ✓
        a is even
      b < 0 or b > 5
        a is even
    """
}

test "what was written in an impossible case isn't lost" {
  expect reordered("b > 0\n  a odd\n    b odd: Yes.\n    b < 0: Never.", 'b') == """
    b > 0: From the case “b < 0”: Never.
      b is odd
        a is odd: Yes.
    """
}

fn marks_reached(case: Case, point: Point) -> (Bool, Bool) {
  if not case.condition.holds(point) { return (false, false) }
  if case.cases.is_empty() { return (case.is_marked, not case.is_marked) }
  below = case.cases.map(child => marks_reached(child, point))
  (below.any(it => it.0), below.any(it => it.1))
}

test "any outline that covers something can be reordered, and loses nothing" (
  assumption: Sketch?,
  entries: List<Entry>,
) {
  set_time_limit(120s)
  before = samples.generated(assumption, entries)
  points = samples.points()
  if choices(before).is_empty() { return }
  if points.all(point => marks_reached(before, point) == (false, false)) { return }

  after = split_first_on(before, [], 'b') else panic("it was refused")
  expect after.cases.all(case => case.condition.facts().all(fact => fact.variable == 'b'))
  expect points.all(point => marks_reached(after, point) == marks_reached(before, point))
  expect before.flattened().all(case => samples.written(after).contains(case.reasoning))
}

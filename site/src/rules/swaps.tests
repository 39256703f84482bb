import ./notation
import ./parser { parse }
import ./samples { Sketch }

const a_and_b = Swap { one: 'a', other: 'b' }

fn offered(text: Str, letters: Str) -> List<Text> {
  choices(parse(text), letters.chars.list()).map(swap => "{swap.one}{swap.other}")
}

test "a swap is offered if the condition has at least one of its variables" {
  expect offered("a <= b and a <= c", "abc") == ["ab", "ac", "bc"]
  expect offered("a > 0", "abc") == ["ab", "ac"]
  expect offered("c > 0", "abcd") == ["ac", "bc", "cd"]
  expect offered("n < 0", "n") == [] and offered("always", "ab") == []
}

test "a capital doesn't come before the letters that precede it in the alphabet" {
  expect offered("B > 0", "Babα") == ["aB", "Bb", "Bα"]
}

test "a swapped condition is worded as the original was" {
  for (text, wanted) in [
    ("a ≥ 0 and b < 0", "b ≥ 0 and a < 0"),
    ("a + b ≥ 0", "a + b ≥ 0"),
    ("a + c is odd or b = 3", "b + c is odd or a = 3"),
    ("a ≥ b + 2", "b ≥ a + 2"),
    ("a ≡ b + 1 (mod 3)", "b ≡ a + 1 (mod 3)"),
    ("0 < a ≤ b ≤ c", "0 < b ≤ a ≤ c"),
    ("c > 0", "c > 0"),
    ("always", "always"),
  ] {
    expect notation.condition(a_and_b.of_condition(parse(text))) == wanted
  }
}

test "a swapped condition, as it's shown, holds of the exchanged integers" (sketch: Sketch) {
  condition = sketch.condition()
  shown = parse(notation.condition(a_and_b.of_condition(condition)))
  for a in -6..=6 {
    for b in -6..=6 {
      expect shown.holds(Point {}.moved('a', a).moved('b', b))
        == condition.holds(Point {}.moved('a', b).moved('b', a))
    }
  }
}

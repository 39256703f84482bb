// Proofs to learn the page from. All but the last have lost a case.
import ./rules/cases { Case }
import ./rules/parser
import ./rules/proofs { Proof }

pub table Example | title: Str                   | lesson: Str {
  signs           | "The size of a product"      | "Two variables, and a forgotten zero"
  squares         | "Squares and threes"         | "A first proof by remainders"
  twenty_four     | "Why 24 divides n² − 1"      | "An impossible case, and a missing one"
  sierpinski      | "Sierpiński’s number, 78557" | "Overlapping cases that almost cover"
  max_and_min     | "The larger and the smaller" | "Comparing two variables, and a forgotten tie"
  two_squares     | "Sums of two squares"        | "A finished proof to reorder"
}

pub fn Example.proof(self) -> Proof {
  match self {
    :signs => signs()
    :squares => squares()
    :twenty_four => twenty_four()
    :sierpinski => sierpinski()
    :max_and_min => max_and_min()
    :two_squares => two_squares()
  }
}

pub fn blank() -> Proof { theorem("", split("always", "", [])) }

fn signs() -> Proof {
  theorem(
    "For all integers a and b, |ab| = |a| · |b|.",
    split("always", "We go by the signs of a and b.", [
      split("a > 0", "Here |a| = a.", [
        proved("b >= 0", "Then ab ≥ 0, so |ab| = ab = |a| · |b|."),
        proved("b < 0", "Then ab < 0, so |ab| = a(−b) = |a| · |b|."),
      ]),
      split("a < 0", "Here |a| = −a.", [
        proved("b > 0", "Then ab < 0, so |ab| = (−a)b = |a| · |b|."),
        unproved("b < 0", ""),
      ]),
    ]),
  )
}

fn squares() -> Proof {
  theorem(
    "No square leaves a remainder of 2 when it’s divided by 3.",
    split("always", "Call the square n².", [
      proved("3 | n", "Write n = 3k. Then n² = 3(3k²), which leaves 0."),
      proved("n mod 3 = 1", "Write n = 3k + 1. Then n² = 3(3k² + 2k) + 1, which leaves 1."),
    ]),
  )
}

fn twenty_four() -> Proof {
  theorem(
    "If neither 2 nor 3 divides n, then 24 divides n² − 1.",
    split("n odd and 3 ∤ n", "Divide n by 12.", [
      proved("n mod 12 = 1", "(12k + 1)² − 1 = 24(6k² + k)."),
      proved("n mod 12 = 5", "(12k + 5)² − 1 = 24(6k² + 5k + 1)."),
      proved("n mod 12 = 7", "(12k + 7)² − 1 = 24(6k² + 7k + 2)."),
      unproved("n mod 12 = 9", ""),
    ]),
  )
}

fn sierpinski() -> Proof {
  theorem(
    "For every n ≥ 1, the number N = 78557 · 2ⁿ + 1 is composite.",
    split("n >= 1", "In each case we find a small prime that divides N.", [
      proved("n even", "3 divides 2² − 1 and 78557 + 1, so it divides N."),
      proved("n mod 4 = 1", "5 divides 2⁴ − 1 and 78557 · 2 + 1, so it divides N."),
      proved("n mod 3 = 1", "7 divides 2³ − 1 and 78557 · 2 + 1, so it divides N."),
      proved("n mod 12 = 11", "13 divides 2¹² − 1 and 78557 · 2¹¹ + 1, so it divides N."),
      proved("n mod 18 = 15", "19 divides 2¹⁸ − 1 and 78557 · 2¹⁵ + 1, so it divides N."),
      proved("n mod 36 = 27", "37 divides 2³⁶ − 1 and 78557 · 2²⁷ + 1, so it divides N."),
    ]),
  )
}

fn max_and_min() -> Proof {
  theorem(
    "For all integers a and b, max(a, b) + min(a, b) = a + b.",
    split("always", "We go by which of a and b is larger.", [
      proved("a < b", "Then max(a, b) = b and min(a, b) = a, which add up to a + b."),
      proved("a > b", "Then max(a, b) = a and min(a, b) = b, which add up to a + b."),
    ]),
  )
}

fn two_squares() -> Proof {
  theorem(
    "a² + b² never leaves a remainder of 3 when it’s divided by 4.",
    split("always", "Only the parities of a and b matter.", [
      split("a even", "Write a = 2j, so that a² = 4j² leaves 0.", [
        proved("b even", "Likewise b² leaves 0, so the sum leaves 0."),
        proved("b odd", "b² = 4(k² + k) + 1 leaves 1, so the sum leaves 1."),
      ]),
      split("a odd", "Write a = 2j + 1, so that a² = 4(j² + j) + 1 leaves 1.", [
        proved("b even", "b² = 4k² leaves 0, so the sum leaves 1."),
        proved("b odd", "Likewise b² leaves 1, so the sum leaves 2."),
      ]),
    ]),
  )
}

fn theorem(statement: Str, take root: Case) -> Proof {
  Proof(statement, root) catch _ { panic("an example is too large") }
}

fn split(condition: Str, reasoning: Str, take cases: List<Case>) -> Case {
  parsed = parser.parse(condition) catch _ { panic("an example's condition can't be read") }
  Case { condition: parsed, reasoning, cases }
}

fn unproved(condition: Str, reasoning: Str) -> Case { split(condition, reasoning, []) }

fn proved(condition: Str, reasoning: Str) -> Case {
  Case { ..unproved(condition, reasoning), is_marked: true }
}

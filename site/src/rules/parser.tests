import ./regions
import ./samples { Sketch }
import ./notation

fn read_back(text: Str) -> Text {
  notation.condition(parse(text)) catch mistake { mistake.advice }
}

test "comparisons can be typed in the usual ways" {
  expect read_back("n<0") == "n < 0"
  expect read_back("n >= -3") == "n ≥ −3"
  expect read_back("5 <= n") == "n ≥ 5"
  expect read_back("-2 < x <= 7") == "−2 < x ≤ 7"
  expect read_back("9 > x > 0") == "x < 9 and x > 0"
  expect read_back("α != 0") == "α ≠ 0"
  expect read_back("n = 1, 2 or -3") == "n = 1 or n = 2 or n = −3"
  expect read_back("n = ±1") == "n = 1 or n = −1"
  expect read_back("n positive AND m is non-negative") == "n > 0 and m ≥ 0"
  expect read_back("n is not zero") == "n ≠ 0"
}

test "so can remainders" {
  for text in ["n mod 3 = 2", "n % 3 == 2", "n = 2 mod 3", "n ≡ -1 (mod 3)", "n mod 3 > 1"] {
    expect read_back(text) == "n ≡ 2 (mod 3)"
  }

  for text in ["3 | n", "3 divides n", "n is a multiple of 3", "n divisible by 3"] {
    expect read_back(text) == "n ≡ 0 (mod 3)"
  }

  for text in ["3 ∤ n", "3 does not divide n", "n is not divisible by 3", "n % 3 != 0"] {
    expect read_back(text) == "n ≢ 0 (mod 3)"
  }

  expect read_back("p ≡ ±1 (mod 6)") == "p ≡ 1, 5 (mod 6)"
  expect read_back("a is a multiple of 2") == "a is even"
}

test "every word and symbol has its usual meaning" {
  for (meant, spellings) in [
    ("n ≤ 0", "n <= 0; n ⩽ 0; n ≤ 0; 0 >= n; n nonpositive; n is non-positive; n not positive"),
    ("n ≥ 0", "n >= 0; n ⩾ 0; n ≥ 0; 0 <= n; n nonnegative; n is not negative"),
    ("n < 0", "0 > n; n negative; n not nonnegative"),
    ("n > 0", "0 < n; n positive"),
    ("n = 0", "n == 0; n ≡ 0; 0 = n; n is zero"),
    ("n ≠ 0", "n != 0; n /= 0; n =/= 0; n <> 0; n ≠ 0; 0 != n; n nonzero"),
    ("n = −1", "n = -1; n = −1; n = –1"),
    ("n = 1 or n = −1", "n = +-1; n = 1 || n = -1; n = 1 ∨ n = -1; n = 1, or n = -1"),
    ("a > 0 and b > 0", "a > 0 && b > 0; a > 0 & b > 0; a > 0 ∧ b > 0; a > 0, and b > 0"),
    ("n ≡ 0 (mod 3)", "3 ∣ n; n mod 3 < 1; n mod 3 <= 0"),
    ("n ≢ 0 (mod 3)", "3 !| n; n !≡ 0 (mod 3); n ≢ 3 mod 3"),
  ] {
    for text in spellings.split(';') { expect (text, read_back(text)) == (text, meant) }
  }
}

test "“and” binds more tightly than “or”" {
  expect read_back("a odd or b odd and c > 0") == "a is odd or (b is odd and c > 0)"
  expect read_back("(a odd or b odd) and c > 0") == "(a is odd and c > 0) or (b is odd and c > 0)"
  expect read_back("n = 1 or 2 < m") == "n = 1 or m > 2"
  expect read_back("n = 1, or -2 < m") == "n = 1 or m > −2"
  expect read_back("n = 1 or 3 | m") == "n = 1 or m ≡ 0 (mod 3)"
}

test "a mistake gets advice" {
  expect read_back("a < b") == "A variable can be compared with a number, but not with a variable."
  expect read_back("n = 2k + 1").contains("write n mod 3 = 1")
  expect read_back("a + b > 0").contains("can’t have arithmetic")
  expect read_back("n > 1.5") == "Use whole numbers only."
  expect read_back("n mod 3 = 3") == "A remainder after dividing by 3 is from 0 to 2."
  expect read_back("n mod 3 > 2") == "A remainder after dividing by 3 is from 0 to 2."
  expect read_back("n mod 0 = 0") == "Divide by a number from 2 to 1000."
  expect read_back("n > 99999999999999999999") == "Use numbers of up to a billion."
  expect read_back("n >") == "A number is missing."
  expect read_back("n is prime")
    == "After a variable, write something like > 0, is odd, or mod 3 = 1."
  expect read_back("n != 1, 2").starts_with("Rule out one number at a time")
  expect read_back("(n > 0") == "A parenthesis isn’t closed."
  expect read_back("(".repeat(99)) == "That has too many parentheses."
  expect read_back("n = " + "1, ".repeat(1000) + "1").contains("too many alternatives")
  expect read_back("(n = 1, 2, 3) and ".repeat(9) + "n > 0").contains("too many alternatives")
}

test "any text is either read or refused" (text: Text) { _ = read_back(text) }

test "what's written reads back with the same meaning" (sketch: Sketch) {
  written = sketch.condition()
  again = parse(notation.condition(written))
  expect samples.points().all(point => again.holds(point) == written.holds(point))
}

test "a thousand isn't read as one or zero" {
  expect read_back("n = 1,000")
    == "Leave the commas out of a number, as in 1000. In a list, put a space after each one."
  expect read_back("n = 1,2,3") == "n = 1 or n = 2 or n = 3"
  expect read_back("n = 98,99,100") == "n = 98 or n = 99 or n = 100"
  expect read_back("n = 0,100, 200,or 7") == "n = 0 or n = 100 or n = 200 or n = 7"
  expect read_back("n = 1,00,000").starts_with("Leave the commas out")
}

fn meaning(text: Str) -> Condition? {
  parse(text) catch _ { none }
}

test "commas between a number's digits never change what a condition means" (number: Constant) {
  sentence = each("n = #", "n != #", "# < n", "n = 5 or #", "n = #, 5", "n = # (mod 7)", "# | n")
  grouped = meaning(sentence.replace("#", number.with_commas()))
  expect grouped is none or grouped == meaning(sentence.replace("#", "{number}"))
}

type Alternatives = Int where 1 <= it <= regions.max_blocks

// The page writes a remainder's bound as a list, and a draft may have an alternative for each
// block.
test "what's written reads back the same, however long it is" (
  divisor: Divisor,
  bound: Divisor,
  count: Alternatives,
) {
  remainders = Fact { term: :alone('a'), rule: remainders_where(divisor, r => r < bound) }
  others = List.filled_by(count - 1, at => parse("b = {at} and c < {-at}").facts())
  written = Condition { clauses: [[remainders].list()] + others }
  expect meaning(notation.condition(written)) == written
}

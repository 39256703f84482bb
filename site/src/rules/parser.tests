import ./regions
import ./samples { Sketch }
import ./notation

fn read_back(text: Str) -> Text {
  notation.condition(parse(text)) catch mistake { mistake.advice }
}

test "comparisons can be typed in the usual ways" {
  expect read_back("n<0") == "n < 0"
  expect read_back("n >= -3") == "n ≥ −3"
  expect read_back("5 <= n") == "n ≥ 5"
  expect read_back("-2 < x <= 7") == "−2 < x ≤ 7"
  expect read_back("9 > x > 0") == "x < 9 and x > 0"
  expect read_back("α != 0") == "α ≠ 0"
  expect read_back("n = 1, 2 or -3") == "n = 1 or n = 2 or n = −3"
  expect read_back("n = ±1") == "n = 1 or n = −1"
  expect read_back("n positive AND m is non-negative") == "n > 0 and m ≥ 0"
  expect read_back("n is not zero") == "n ≠ 0"
}

test "remainders can be typed in the usual ways" {
  for text in ["n mod 3 = 2", "n % 3 == 2", "n = 2 mod 3", "n ≡ -1 (mod 3)", "n mod 3 > 1"] {
    expect read_back(text) == "n ≡ 2 (mod 3)"
  }

  for text in ["3 | n", "3 divides n", "n is a multiple of 3", "n divisible by 3"] {
    expect read_back(text) == "n ≡ 0 (mod 3)"
  }

  for text in ["3 ∤ n", "3 does not divide n", "n is not divisible by 3", "n % 3 != 0"] {
    expect read_back(text) == "n ≢ 0 (mod 3)"
  }

  expect read_back("p ≡ ±1 (mod 6)") == "p ≡ 1, 5 (mod 6)"
  expect read_back("a is a multiple of 2") == "a is even"
}

test "every word and symbol has its usual meaning" {
  for (meant, spellings) in [
    ("n ≤ 0", "n <= 0; n ⩽ 0; n ≤ 0; 0 >= n; n nonpositive; n is non-positive; n not positive"),
    ("n ≥ 0", "n >= 0; n ⩾ 0; n ≥ 0; 0 <= n; n nonnegative; n is not negative"),
    ("n < 0", "0 > n; n negative; n not nonnegative"),
    ("n > 0", "0 < n; n positive"),
    ("n = 0", "n == 0; 0 = n; n is zero"),
    ("n ≠ 0", "n != 0; n /= 0; n =/= 0; n <> 0; n ≠ 0; 0 != n; n nonzero"),
    ("n = −1", "n = -1; n = −1; n = –1"),
    ("n = 1 or n = −1", "n = +-1; n = 1 || n = -1; n = 1 ∨ n = -1; n = 1, or n = -1"),
    ("a > 0 and b > 0", "a > 0 && b > 0; a > 0 & b > 0; a > 0 ∧ b > 0; a > 0, and b > 0"),
    ("n ≡ 0 (mod 3)", "3 ∣ n; n mod 3 < 1; n mod 3 <= 0"),
    ("n ≢ 0 (mod 3)", "3 !| n; n !≡ 0 (mod 3); n ≢ 3 mod 3"),
  ] {
    for text in spellings.split(';') { expect (text, read_back(text)) == (text, meant) }
  }
}

test "“and” binds more tightly than “or”" {
  expect read_back("a odd or b odd and c > 0") == "a is odd or (b is odd and c > 0)"
  expect read_back("(a odd or b odd) and c > 0") == "(a is odd and c > 0) or (b is odd and c > 0)"
  expect read_back("n < 0 or n > 0, and n is even") == "n < 0 or (n > 0 and n is even)"
  expect read_back("n = 1 or 2 < m") == "n = 1 or m > 2"
  expect read_back("n = 1, or -2 < m") == "n = 1 or m > −2"
  expect read_back("n = 1 or 3 | m") == "n = 1 or m ≡ 0 (mod 3)"
}

test "a list goes on past “or”, unless another statement begins there" {
  expect read_back("n = -1, or -2") == "n = −1 or n = −2"
  expect read_back("n = -1, or -2 < m") == "n = −1 or m > −2"
  expect read_back("n = -1, or -2 + m > 0") == "n = −1 or m > 2"
  expect read_back("n = 1 or 3 does not divide m") == "n = 1 or m ≢ 0 (mod 3)"
  expect read_back("n ≡ -1, or -2 (mod 5)") == "n ≡ 3, 4 (mod 5)"
}

test "relations can be typed in the usual ways" {
  for (meant, spellings) in [
    ("a < b", "a<b; a - b < 0; -b < -a; 0 < b - a and always; a - b is negative; (a) < (b)"),
    ("b ≥ a + 1", "a + 1 <= b; b − a ≥ 1; 1 + a ≤ b; b - (a + 1) >= 0; b + 2 >= a + 3"),
    ("a = b + 1", "a − b = 1; a - 1 - b is zero; a <= b + 1 and a >= b + 1"),
    ("a + b > 0", "a > −b; -a - b < 0; -(a + b) < 0; 0 < a + b; a - -b > +0"),
    ("n < 4", "n + 1 < 5; -n > -4; 4 - n is positive"),
    ("a + b is even", "a + b even; 2 | a + b; 2 | (a + b); a + b + 1 is odd; a ≡ -b (mod 2)"),
    ("a ≡ b (mod 3)", "3 | a − b; a = b mod 3; a = b % 3; (a - b) % 3 = 0; a - b a multiple of 3"),
    ("a ≢ b (mod 3)", "3 ∤ a − b; a != b (mod 3); (a - b) mod 3 != 0; a - b is not divisible by 3"),
    ("a + b ≡ 1 (mod 4)", "(a + b) mod 4 = 1; ((a + b) mod 4 = 1); (2 - a - b) mod 4 = 1"),
    ("a ≡ b (mod 3) and b ≡ c (mod 3)", "a ≡ b ≡ c (mod 3)"),
    ("a = b + 1 or a = b − 1", "a - b = ±1; a - b = 1, -1; a - b = 1 or 1 + a - b = 0"),
  ] {
    for text in spellings.split(';') { expect (text, read_back(text)) == (text, meant) }
  }
}

test "chains read back as they were typed" {
  for text in [
    "0 < a ≤ b ≤ c", "d ≤ c ≤ b ≤ a", "a ≥ b ≥ c > 0", "a < b < c < a + 2", "b = c < a",
    "b − 1 ≤ a ≤ b + 1", "0 < a + b < 5", "a = b = 0 or 1 < c < 5",
  ] {
    expect read_back(text) == text
  }
}

test "a relation that's out of reach gets advice that fits" {
  for text in ["2a < b", "(b < 2a)", "3(a + b) > 0", "a * b > 0", "a / 2 < b", "a² < b"] {
    expect read_back(text)
      == "Variables can’t be multiplied or divided. You can add or subtract two, as in a < b + 2 or a + b ≥ 0. For n = 3k + 1, write n mod 3 = 1."
  }

  expect read_back("ab > 0")
    .starts_with("A variable is one letter, and variables can’t be multiplied.")
  for text in ["a + b < c", "a + b ≡ c (mod 3)", "a - b - c is odd"] {
    expect read_back(text).starts_with("A comparison or a remainder has at most two variables.")
  }

  for text in ["a < a + 1", "a + a > 0", "b + a - a < 3", "3 | a - a"] {
    expect read_back(text).starts_with("Use a only once")
  }

  expect read_back("0 < 1 < n") == "A variable belongs there. That’s one letter, such as n."
  expect read_back("a | b") == "Divide by a number from 2 to 1000."
  expect read_back("a mod 3 = b mod 3").ends_with("a ≡ b (mod 3).")
  expect read_back("a < b mod 3").ends_with("a ≡ b (mod 3).")
  expect read_back("a + 1000000000 < b - 1") == "Use numbers of up to a billion."
  expect read_back("a < " + "(".repeat(99)) == "That has too many parentheses."
}

test "a chain or a list of remainders shares one modulus" {
  for (meant, spellings) in [
    ("a ≡ b (mod 2) and b is odd", "a ≡ b ≡ 1 (mod 2); a = b = 1 (mod 2)"),
    ("n ≡ 1, 2 (mod 3)", "n ≡ 1 or 2 (mod 3); n mod 3 ≡ 1, 2"),
    ("n ≡ 1 (mod 3)", "n mod 3 ≡ 1; n ≡ 1 mod 3"),
    ("n ≢ 1 (mod 3)", "n mod 3 ≢ 1; n % 3 !≡ 1"),
    ("n = 1 or m ≡ 2 (mod 3)", "n = 1 or 2 ≡ m (mod 3); n = 1 or m = 2 (mod 3)"),
  ] {
    for text in spellings.split(';') { expect (text, read_back(text)) == (text, meant) }
  }
}

test "a sum can have a list of remainders" {
  expect read_back("a + 1 ≡ 0, 1 (mod 5)") == "a ≡ 0, 4 (mod 5)"
}

test "≠ can be chained, but ≢ can't" {
  expect read_back("a ≠ b ≠ c") == "a ≠ b and b ≠ c"
  expect read_back("a ≢ b ≢ c (mod 3)") == mixed_chain
}

// A letter in a typed relation, and where it stands.
data Placed { is_left: Bool, is_taken: Bool }

test "a relation means what arithmetic says, whichever side each part is on" (
  first: Placed,
  second: Placed,
  constants: (samples.Near, samples.Near),
  comparison: Comparison,
  divisor: samples.Few?,
) {
  var sides: List<Text> = ["{constants.0}", "{constants.1}"]
  for (letter, it) in [('b', first), ('a', second)] {
    sides[if it.is_left { 0 } else { 1 }].add(" {if it.is_taken { "-" } else { "+" }} {letter}")
  }

  modulus = if comparison is :equal | :unequal { divisor } else { none }
  typed =
    parse("{sides[0]} {comparison.symbol} {sides[1]} {modulus.map(it => "(mod {it})") else ""}")
  again = parse(notation.condition(typed))
  for point in samples.points() {
    var excess: Int = constants.0 - constants.1
    for (letter, it) in [('b', first), ('a', second)] {
      excess += if it.is_left != it.is_taken { point.at(letter) } else { -point.at(letter) }
    }

    is_true = Rule.compare(comparison, 0).holds(modulus.map(it => excess % it) else excess)
    expect typed.holds(point) == is_true and again.holds(point) == is_true
  }
}

const signs: List<Text> = ["=", "≠", "<", "≡", "≢"]

// What a sign says of two integers. With a modulus, = and ≠ stand in for ≡ and ≢.
fn relates(sign: Str, one: Int, other: Int, modulus: Int?) -> Bool {
  is_same = if modulus is some(divisor) { (one - other) % divisor == 0 } else { one == other }
  match sign {
    "=" | "≡" => is_same
    "≠" | "≢" => not is_same
    else => one < other
  }
}

// The condition's other part has a modulus, which is never lent.
fn expect_read(text: Str, is_clear: Bool, is_true: fn(Int, Int) -> Bool) {
  for whole in ["{text}", "{text} or c ≡ 1 (mod 3)", "c ≡ 0 (mod 3) and ({text})"] {
    expect (whole, meaning(whole) is not none) == (whole, is_clear)
    typed = meaning(whole) else continue
    for a in -4..=4 {
      for b in -4..=4 {
        expect (whole, typed.holds(conditions.Point {}.moved('a', a).moved('b', b)))
          == (whole, is_true(a, b))
      }
    }
  }
}

test "every sign in a chain keeps its own meaning, or else the chain is refused" {
  modulus: Int? = each(none, some(3))
  ending = modulus.map(it => " (mod {it})") else ""
  chains = signs.flat_map(first => {
    [[first].list()] + signs.flat_map(second => {
      [[first, second].list()] + signs.map(third => [first, second, third].list())
    })
  })

  for chain in chains {
    sides = ["b", "1", "a"][..chain.size]
    text = "a" + List.filled_by(chain.size, at => " {chain[at]} {sides[at]}").join("") + ending
    is_clear = if modulus is none {
      not chain.has("≡") and not chain.has("≢")
    } else {
      chain.all(it => it == "=") or chain.all(it => it == "≡") or chain is ["≠" | "≢"]
    }

    expect_read(text, is_clear, (a, b) => {
      values = [a, b, 1, a]
      List
        .filled_by(chain.size, at => relates(chain[at], values[at], values[at + 1], modulus))
        .all(it => it)
    })
  }
}

test "the sign before a list keeps its own meaning, or else the list is refused" {
  (sign, list) = (each("=", "≠", "≡", "≢"), each("1, -1", "1 or -1", "±1"))
  modulus: Int? = each(none, some(4))
  text = "a {sign} {list}{modulus.map(it => " (mod {it})") else ""}"
  expect_read(text, sign == "=" or modulus is not none, (a, _) => {
    (one, other) = (relates(sign, a, 1, modulus), relates(sign, a, -1, modulus))
    if sign is "=" | "≡" { one or other } else { one and other }
  })
}

test "a mistake gets advice" {
  expect read_back("n = 2k + 1").contains("write n mod 3 = 1")
  expect read_back("n > 1.5") == "Use whole numbers only."
  expect read_back("n mod 3 = 3") == "A remainder after dividing by 3 is from 0 to 2."
  expect read_back("n mod 3 > 2") == "A remainder after dividing by 3 is from 0 to 2."
  expect read_back("n mod 0 = 0") == "Divide by a number from 2 to 1000."
  expect read_back("n > 99999999999999999999") == "Use numbers of up to a billion."
  expect read_back("n >") == "A number is missing."
  expect read_back("n is prime")
    == "After a variable, write something like > 0, is odd, or mod 3 = 1."
  expect read_back("n != 1, 2").starts_with("Rule out one number at a time")
  for text in ["n ≡ 0", "n ≢ 1, 2", "0 < n ≡ 1", "(n ≡ 1 or n ≡ 2) (mod 3)"] {
    expect read_back(text) == no_modulus
  }

  for text in ["a = b ≡ 1", "a == b !≡ 1 mod 2", "0 < n ≡ 1 (mod 2)"] {
    expect read_back(text) == mixed_chain
  }

  for text in ["(n > 0", "n ≡ 1 (mod 3", "a < (b + 1"] {
    expect read_back(text) == "A parenthesis isn’t closed."
  }

  expect read_back("(".repeat(99)) == "That has too many parentheses."
  expect read_back("n = " + "1, ".repeat(1000) + "1").contains("too many alternatives")
  expect read_back("(n = 1, 2, 3) and ".repeat(9) + "n > 0").contains("too many alternatives")
}

test "any text is either read or refused" (text: Text) { _ = read_back(text) }

test "what's written reads back with the same meaning" (sketch: Sketch) {
  written = sketch.condition()
  again = parse(notation.condition(written))
  expect samples.points().all(point => again.holds(point) == written.holds(point))
}

test "a thousand isn't read as one or zero" {
  expect read_back("n = 1,000")
    == "Leave the commas out of a number, as in 1000. In a list, put a space after each one."
  expect read_back("n = 1,2,3") == "n = 1 or n = 2 or n = 3"
  expect read_back("n = 98,99,100") == "n = 98 or n = 99 or n = 100"
  expect read_back("n = 0,100, 200,or 7") == "n = 0 or n = 100 or n = 200 or n = 7"
  expect read_back("n = 1,00,000").starts_with("Leave the commas out")
}

fn meaning(text: Str) -> Condition? {
  parse(text) catch _ { none }
}

test "commas between a number's digits never change what a condition means" (number: Constant) {
  sentence = each("n = #", "n != #", "# < n", "n = 5 or #", "n = #, 5", "n = # (mod 7)", "# | n")
  grouped = meaning(sentence.replace("#", number.with_commas()))
  expect grouped is none or grouped == meaning(sentence.replace("#", "{number}"))
}

type Alternatives = Int where 1 <= it <= regions.max_blocks

// The page writes a remainder's bound as a list, and a draft may have an alternative for each
// block.
test "what's written reads back the same, however long it is" (
  divisor: Divisor,
  bound: Divisor,
  count: Alternatives,
) {
  remainders = conditions.Fact {
    term: :alone('a'),
    rule: remainders_where(divisor, r => r < bound),
  }

  others = List.filled_by(count - 1, at => parse("b = {at} and c < {-at}").facts())
  written = Condition { clauses: [[remainders].list()] + others }
  expect meaning(notation.condition(written)) == written
}

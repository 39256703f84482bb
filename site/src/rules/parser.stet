// Reads a condition as a student would type it, such as "0 < a <= b and a + b is odd".
import ./conditions { Clause, Comparison, Condition, Constant, Divisor, Rule, leaves }
import ./regions
import ./sums { Sum, no_variable, what_can_be_typed }
import ./tokens { Mistake, Token, refuse }

// Any draft has to read back, and one may have a clause for each block of a region.
const max_clauses = regions.max_blocks

// A short text can multiply out to many clauses, so that has a lower limit.
const max_multiplied = 32

const no_multiplying =
  "Variables can’t be multiplied or divided. {what_can_be_typed} For n = 3k + 1, write n mod 3 = 1."

const no_number = "A number is missing."
const unclosed = "A parenthesis isn’t closed."
const divisor_range = "Divide by a number from 2 to {conditions.max_divisor}."

const no_modulus = "Give each ≡ or ≢ its own modulus, as in a ≡ 0 (mod 3) and b ≡ 1 (mod 3)."
const mixed_chain = "A chain of congruences can have no sign but ≡. Write two facts joined by “and”, as in a = b and b ≡ 1 (mod 2)."

// A comparison as it was typed, where ≡ and ≢ are kinds of = and ≠. `Reader.modulus_after` says
// what each one means.
data Sign { comparison: Comparison, is_congruence: Bool = false }

// = and ≡ ask for these remainders, while ≠ and ≢ rule them out.
fn Sign.applied_to(self, remainders: Rule) -> Rule {
  if @comparison == :equal { remainders } else { remainders.opposite() }
}

type Reader { tokens: List<Token>, at: Size = 0 }

pub fn parse(text: Str) -> Condition fails Mistake {
  var reader = Reader { tokens: tokens.read(text) }
  if reader.tokens.any(token => token is :word("*" | "·" | "×" | "/" | "^" | "²")) {
    refuse(no_multiplying)
  }

  clauses = reader.alternatives() catch TooDeep {} { refuse("That has too many parentheses.") }
  if reader.peek() is some(extra) { refuse(advice_for_extra(extra)) }
  Condition { clauses }
}

fn advice_for_extra(token: Token) -> Text {
  match token {
    :letter(_) => no_multiplying
    :word("+" | "-" | "mod") => "“{token.spelling()}” doesn’t fit there. Write a remainder as (a + b) mod 4 = 1 or a ≡ b (mod 3)."
    :word(".") => "Use whole numbers only."
    else => "“{token.spelling()}” doesn’t fit there. Join conditions with “and” or “or”."
  }
}

fn Reader.peek(self, ahead: Size = 0) -> Token? { @tokens.get(@at + ahead) }

// Passes over these words if they all come next, and otherwise over none of them.
fn Reader.eat(edit self, phrase: Str) -> Bool {
  words = phrase.words().list()
  for ahead, word in words {
    if @peek(ahead: ahead)?.spelling() != word { return false }
  }

  @at += words.size
  true
}

fn Reader.alternatives(edit self) -> List<Clause> {
  max_depth 12

  var clauses = List<Clause>()
  loop {
    var joined: List<Clause> = [[]]
    loop {
      var part = List<Clause>()
      if not @has_sum_in_parentheses() and @eat("(") {
        part = @alternatives()
        if not @eat(")") { refuse(unclosed) }
      } else {
        part = @statement()
      }

      is_multiplied = joined.size > 1 and part.size > 1
      limit(joined.size * part.size, if is_multiplied { max_multiplied } else { max_clauses })
      joined = joined.flat_map(left => part.map(right => left + right))
      if not (@eat(", and") or @eat("and")) { break }
    }

    clauses.append(joined)
    limit(clauses.size, max_clauses)
    if not (@eat(", or") or @eat("or")) { return clauses }
  }
}

fn limit(clause_count: Int, most: Int) {
  if clause_count > most {
    refuse("That has too many alternatives. Make it several cases.")
  }
}

// Whether the parenthesis that comes next holds a sum, as in (a + b) mod 4 = 1, and no condition.
fn Reader.has_sum_in_parentheses(self) -> Bool {
  var depth = 0
  for token in @tokens[@at..] {
    match token {
      :word("(") => depth += 1
      :word(")") => depth -= 1
      :number(_) | :letter(_) | :word("+" | "-") => {}
      else => return false
    }

    if depth == 0 { return true }
  }

  false
}

fn Reader.statement(edit self) -> List<Clause> {
  if @eat("always") { return [[]] }
  left = @sum(no_variable)
  is_multiple = @eat("|") or @eat("divides")
  if is_multiple or @eat("∤") or @eat("does not divide") {
    if not left.is_number() { refuse(divisor_range) }
    rule = leaves(as_divisor(left.constant), [0])
    return [[@sum(no_variable).passing(if is_multiple { rule } else { rule.opposite() })]]
  }

  if @sign() is some(sign) {
    is_list = (sign.comparison is :equal | :unequal) and not left.is_number() and @has_list()
    return if is_list { @list(left, sign) } else { [@chain(left, sign)] }
  }

  if left.is_number() {
    refuse("After a number comes <, = or |, as in 0 < n or 3 | n.")
  }

  [[left.passing(if @eat("mod") { @remainder_comparison() } else { @description() })]]
}

// Reads the rest of "a < b + 1", "0 < a ≤ b" or "a ≡ b ≡ 1 (mod 3)".
fn Reader.chain(edit self, left: Sum, first: Sign) -> Clause {
  var links: List<(Sum, Sign, Sum)> = [
    (left, first, @sum(if left.is_number() { no_variable } else { no_number })),
  ]
  while @sign() is some(next) {
    links.push((copy links[links.size - 1].2, next, @sum(no_number)))
  }

  if @modulus_after(links.map(link => link.1)) is some(divisor) {
    rule = first.applied_to(leaves(divisor, [0]))
    return links.map(((one, _, other)) => one.minus(other).passing(rule))
  }

  links.map(((one, sign, other)) => sums.compared(one, sign.comparison, other))
}

// Reads the rest of "n = 1, 2" or "n ≡ ±1 (mod 6)".
fn Reader.list(edit self, left: Sum, sign: Sign) -> List<Clause> {
  values = @integers()
  if @modulus_after([sign]) is some(divisor) {
    listed = remainders_where(divisor, r => values.any(value => value.floor_mod(divisor) == r))
    return [[left.passing(sign.applied_to(listed))]]
  }

  if sign.comparison == :unequal {
    refuse("Rule out one number at a time, as in n ≠ 0 and n ≠ 1.")
  }

  values.map(value => [left.passing(:compare(:equal, value))])
}

// The rule for =, ≡ and a modulus, after a chain or a list that has these signs. With a modulus,
// = may stand for ≡, but ≡ never stands for =. This reads the modulus that makes them all
// congruences, and is none if they're all comparisons.
fn Reader.modulus_after(edit self, signs: [Sign]) -> Divisor? {
  match mix_of(signs) {
    :equations => @modulus()
    :congruences => @modulus() else refuse(no_modulus)
    :comparisons => none
    :congruence_and_equation => refuse(mixed_chain)
    :congruence_and_other => refuse(if @modulus() is none { no_modulus } else { mixed_chain })
  }
}

type Mix =
  | equations                // a = b = c, or a ≠ b
  | congruences              // a ≡ b ≡ c, or a ≢ b
  | comparisons              // a < b, a = b < c, or a ≠ b ≠ c
  | congruence_and_equation  // a = b ≡ c
  | congruence_and_other     // a < b ≡ c, or a ≢ b ≢ c

fn mix_of(signs: [Sign]) -> Mix {
  first = signs[0]
  can_share_modulus = signs.all(sign => sign == first)
    and (first.comparison == :equal or (first.comparison == :unequal and signs.size == 1))
  if not signs.any(sign => sign.is_congruence) {
    return if can_share_modulus { :equations } else { :comparisons }
  }

  if can_share_modulus { return :congruences }
  has_equals = signs.has(Sign { comparison: :equal })
  if has_equals { :congruence_and_equation } else { :congruence_and_other }
}

fn Reader.modulus(edit self) -> Divisor? {
  if @eat("mod") { return as_divisor(@integer()) }
  if not @eat("( mod") { return none }
  divisor = as_divisor(@integer())
  if not @eat(")") { refuse(unclosed) }
  divisor
}

// Reads "n", "−3", "a − b + 2" or "−(a + b)". `if_missing` is the advice for when there's none.
fn Reader.sum(edit self, if_missing: Str) -> Sum {
  max_depth 12

  var total = Sum {}, is_taken = false
  loop {
    if @eat("-") { is_taken = not is_taken } else { _ = @eat("+") }
    var part = Sum {}
    if @eat("(") {
      part = @sum(if_missing)
      if not @eat(")") { refuse(unclosed) }
    } else {
      part = @letter_or_number(if_missing)
    }

    if @has_factor() { refuse(no_multiplying) }
    total.add(if is_taken { part.negated() } else { part })
    is_taken = @eat("-")
    if not is_taken and not @eat("+") { return total }
  }
}

fn Reader.letter_or_number(edit self, if_missing: Str) -> Sum {
  match @peek() {
    some(:letter(letter)) => {
      @at += 1
      Sum { added: [letter] }
    }
    some(:number(_)) => Sum { constant: @integer() }
    some(:word("and" | "or" | "is" | "not" | "mod")) => refuse(if_missing)
    some(:word(word)) if word.chars.list().all(tokens.is_letter) =>
      refuse("A variable is one letter, and variables can’t be multiplied. {what_can_be_typed}")
    else => refuse(if_missing)
  }
}

// Whether what comes next would multiply what came before, as in 2a or 3(a + b).
fn Reader.has_factor(self) -> Bool {
  (@peek() is some(:letter(_) | :word("(")))
    and @peek(ahead: 1) is not some(:word("mod" | "multiple"))
}

// Reads the rest of "n mod 3 = 1" or "n mod 10 < 5". The modulus comes first, so = and ≡ are alike.
fn Reader.remainder_comparison(edit self) -> Rule {
  divisor = as_divisor(@integer())
  sign = @sign() else refuse("Say what the remainder is, as in n mod {divisor} = 1.")
  if sign.comparison is not :equal | :unequal {
    bound = Rule.compare(sign.comparison, @integer())
    return remainders_where(divisor, r => bound.holds(r))
  }

  values = @integers()
  if values.any(value => value < 0 or value >= divisor) { refuse(remainder_range(divisor)) }
  sign.applied_to(remainders_where(divisor, r => values.has(r)))
}

fn remainders_where(divisor: Divisor, is_wanted: fn(Int) -> Bool) -> Rule {
  values = List.filled_by(divisor, r => Int(r)).filter(r => is_wanted(r))
  if values.is_empty() { refuse(remainder_range(divisor)) }
  leaves(divisor, values)
}

fn remainder_range(divisor: Divisor) -> Text {
  "A remainder after dividing by {divisor} is from 0 to {divisor - 1}."
}

// Reads the rest of "n is odd", "n positive" or "n is not divisible by 3".
fn Reader.description(edit self) -> Rule {
  _ = @eat("is")
  is_denied = @eat("not") or @eat("non -")
  var rule = Rule.compare(:equal, 0)
  if @eat("divisible by") or @eat("a multiple of") {
    rule = leaves(as_divisor(@integer()), [0])
  } else {
    rule = adjective(@peek()?.spelling() else "") else {
      refuse("After a variable, write something like > 0, is odd, or mod 3 = 1.")
    }

    @at += 1
  }

  if is_denied { rule.opposite() } else { rule }
}

fn adjective(word: Str) -> Rule? {
  match word {
    "even" => leaves(2, [0])
    "odd" => leaves(2, [1])
    "positive" => Rule.compare(:greater, 0)
    "negative" => Rule.compare(:less, 0)
    "zero" => Rule.compare(:equal, 0)
    "nonzero" => Rule.compare(:unequal, 0)
    "nonnegative" => Rule.compare(:at_least, 0)
    "nonpositive" => Rule.compare(:at_most, 0)
    else => none
  }
}

fn as_divisor(number: Int) -> Divisor { Divisor.of(number) else refuse(divisor_range) }

fn Reader.sign(edit self) -> Sign? {
  if @eat("≡") { return Sign { comparison: :equal, is_congruence: true } }
  if @eat("≢") { return Sign { comparison: :unequal, is_congruence: true } }
  for comparison in Comparison.all {
    if @eat(comparison.symbol) { return Sign { comparison } }
  }

  none
}

fn Reader.integer(edit self) -> Constant {
  sign = if @eat("-") { -1 } else { 1 }
  match @peek() {
    some(:number(size)) => {
      @at += 1
      Constant.of(sign * size) else refuse(sums.too_large)
    }
    some(:letter(_)) =>
      refuse("A number belongs there, as in n mod 3 = 1, n = ±1 or a ≡ b (mod 3).")
    else => refuse(no_number)
  }
}

// Reads "1", "1, 5", "1 or 5" or "±1".
fn Reader.integers(edit self) -> List<Constant> {
  var values = List<Constant>()
  loop {
    has_both_signs = @eat("±")
    value = @integer()
    values.push(value)
    if has_both_signs { values.push(-value) }
    if not @eat_list_separator() { return values }
  }
}

// Whether several integers come next, as in "±1" or "1, 2". This passes over nothing.
fn Reader.has_list(edit self) -> Bool {
  start = @at
  is_list = @eat("±") or (@skip_integer() and @eat_list_separator())
  @at = start
  is_list
}

// In "n = 1 or 2" the list goes on, but in "n = 1 or 2 < m" another statement begins.
fn Reader.eat_list_separator(edit self) -> Bool {
  start = @at
  if not (@eat(", or") or @eat(",") or @eat("or")) { return false }
  after_separator = @at
  goes_on = @skip_integer()
    and @peek() is not some(:word("+" | "-" | "|" | "∤" | "divides" | "does"))
    and @sign() is none
  @at = if goes_on { after_separator } else { start }
  goes_on
}

// Looks ahead over "2", "−2" or "±2", however large it is. The caller puts the reader back.
fn Reader.skip_integer(edit self) -> Bool {
  _ = @eat("-") or @eat("±")
  if @peek() is not some(:number(_)) { return false }
  @at += 1
  true
}

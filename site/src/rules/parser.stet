// Reads a condition as a student would type it, such as "0 < n <= 9 and n is odd".
import ./conditions { Clause, Comparison, Condition, Constant, Divisor, Fact, Rule, leaves }
import ./regions
import ./tokens { Mistake, Token }

// Any draft has to read back, and one may have a clause for each block of a region.
const max_clauses = regions.max_blocks

// A short text can multiply out to many clauses, so that has a lower limit.
const max_multiplied = 32
const no_arithmetic = "A condition can’t have arithmetic in it. For n = 3k + 1, write n mod 3 = 1."

type Reader { tokens: List<Token>, at: Size = 0 }

pub fn parse(text: Str) -> Condition fails Mistake {
  var reader = Reader { tokens: tokens.read(text) }
  if reader.tokens.any(token => token is :word("+" | "*" | "/" | "^" | "²")) {
    refuse(no_arithmetic)
  }

  clauses = reader.alternatives() catch TooDeep {} { refuse("That has too many parentheses.") }
  if reader.peek() is some(extra) { refuse(advice_for_extra(extra)) }
  Condition { clauses }
}

fn refuse(advice: Str) -> never { fail Mistake { advice } }

fn advice_for_extra(token: Token) -> Text {
  match token {
    :letter(_) | :word("-") => no_arithmetic
    :word(".") => "Use whole numbers only."
    else => "“{token.spelling()}” doesn’t fit there. Join conditions with “and” or “or”."
  }
}

fn Reader.peek(self, ahead: Size = 0) -> Token? { @tokens.get(@at + ahead) }

// Passes over these words if they all come next, and otherwise over none of them.
fn Reader.eat(edit self, phrase: Str) -> Bool {
  words = phrase.words().list()
  for ahead, word in words {
    if @peek(ahead: ahead)?.spelling() != word { return false }
  }

  @at += words.size
  true
}

fn Reader.alternatives(edit self) -> List<Clause> {
  max_depth 12

  var clauses = List<Clause>()
  loop {
    var joined: List<Clause> = [[]]
    loop {
      var part = List<Clause>()
      if @eat("(") {
        part = @alternatives()
        if not @eat(")") { refuse("A parenthesis isn’t closed.") }
      } else {
        part = @statement()
      }

      is_multiplied = joined.size > 1 and part.size > 1
      limit(joined.size * part.size, if is_multiplied { max_multiplied } else { max_clauses })
      joined = joined.flat_map(left => part.map(right => left + right))
      if not (@eat(", and") or @eat("and")) { break }
    }

    clauses.append(joined)
    limit(clauses.size, max_clauses)
    if not (@eat(", or") or @eat("or")) { return clauses }
  }
}

fn limit(clause_count: Int, most: Int) {
  if clause_count > most {
    refuse("That has too many alternatives. Make it several cases.")
  }
}

fn Reader.statement(edit self) -> List<Clause> {
  if @eat("always") { return [[]] }
  if @peek() is some(:number(_) | :word("-")) { return [@from_number()] }
  variable = @variable()
  @rules().map(rule => [Fact { term: :alone(variable), rule }])
}

// Reads "3 | n", "0 < n" or "0 < n < 9".
fn Reader.from_number(edit self) -> Clause {
  first = @integer()
  is_multiple = @eat("|") or @eat("divides")
  if is_multiple or @eat("∤") or @eat("does not divide") {
    rule = leaves(as_divisor(first), [0])
    return [
      Fact { term: :alone(@variable()), rule: if is_multiple { rule } else { rule.opposite() } },
    ]
  }

  comparison = @comparison() else refuse("After a number comes <, = or |, as in 0 < n or 3 | n.")
  variable = @variable()
  var facts: Clause = [
    Fact { term: :alone(variable), rule: :compare(conditions.mirrored(comparison), first) },
  ]
  if @comparison() is some(second) {
    facts.push(Fact { term: :alone(variable), rule: :compare(second, @integer()) })
  }

  facts
}

// Reads what's said after a variable. It returns several rules if any one of them will do.
fn Reader.rules(edit self) -> List<Rule> {
  if @eat("mod") { return [@remainder_comparison()] }
  comparison = @comparison() else return [@description()]
  if comparison is not :equal | :unequal { return [:compare(comparison, @integer())] }

  values = @integers()
  if @modulus() is some(divisor) {
    rule = remainders_where(divisor, r => values.any(value => value.floor_mod(divisor) == r))
    return [if comparison == :equal { rule } else { rule.opposite() }]
  }

  if comparison == :unequal and values.size > 1 {
    refuse("Rule out one number at a time, as in n ≠ 0 and n ≠ 1.")
  }

  values.map(value => Rule.compare(comparison, value))
}

// Reads the rest of "n mod 3 = 1" or "n mod 10 < 5".
fn Reader.remainder_comparison(edit self) -> Rule {
  divisor = as_divisor(@integer())
  comparison = @comparison() else refuse("Say what the remainder is, as in n mod {divisor} = 1.")
  if comparison is not :equal | :unequal {
    bound = Rule.compare(comparison, @integer())
    return remainders_where(divisor, r => bound.holds(r))
  }

  values = @integers()
  if values.any(value => value < 0 or value >= divisor) { refuse(remainder_range(divisor)) }
  rule = remainders_where(divisor, r => values.has(r))
  if comparison == :equal { rule } else { rule.opposite() }
}

fn remainders_where(divisor: Divisor, is_wanted: fn(Int) -> Bool) -> Rule {
  values = List.filled_by(divisor, r => Int(r)).filter(r => is_wanted(r))
  if values.is_empty() { refuse(remainder_range(divisor)) }
  leaves(divisor, values)
}

fn remainder_range(divisor: Divisor) -> Text {
  "A remainder after dividing by {divisor} is from 0 to {divisor - 1}."
}

// Reads the rest of "n is odd", "n positive" or "n is not divisible by 3".
fn Reader.description(edit self) -> Rule {
  _ = @eat("is")
  is_denied = @eat("not") or @eat("non -")
  var rule = Rule.compare(:equal, 0)
  if @eat("divisible by") or @eat("a multiple of") {
    rule = leaves(as_divisor(@integer()), [0])
  } else {
    rule = adjective(@peek()?.spelling() else "") else {
      refuse("After a variable, write something like > 0, is odd, or mod 3 = 1.")
    }

    @at += 1
  }

  if is_denied { rule.opposite() } else { rule }
}

fn adjective(word: Str) -> Rule? {
  match word {
    "even" => leaves(2, [0])
    "odd" => leaves(2, [1])
    "positive" => Rule.compare(:greater, 0)
    "negative" => Rule.compare(:less, 0)
    "zero" => Rule.compare(:equal, 0)
    "nonzero" => Rule.compare(:unequal, 0)
    "nonnegative" => Rule.compare(:at_least, 0)
    "nonpositive" => Rule.compare(:at_most, 0)
    else => none
  }
}

fn Reader.modulus(edit self) -> Divisor? {
  if @eat("mod") { return as_divisor(@integer()) }
  if not @eat("( mod") { return none }
  divisor = as_divisor(@integer())
  if not @eat(")") { refuse("A parenthesis isn’t closed.") }
  divisor
}

fn as_divisor(number: Int) -> Divisor {
  Divisor.of(number) else refuse("Divide by a number from 2 to {conditions.max_divisor}.")
}

fn Reader.variable(edit self) -> Char {
  some(:letter(letter)) =
    @peek() else refuse("A variable belongs there. That’s one letter, such as n.")
  @at += 1
  letter
}

fn Reader.comparison(edit self) -> Comparison? {
  for comparison in Comparison.all {
    if @eat(comparison.symbol) { return comparison }
  }

  none
}

fn Reader.integer(edit self) -> Constant {
  sign = if @eat("-") { -1 } else { 1 }
  match @peek() {
    some(:number(size)) => {
      @at += 1
      Constant.of(sign * size) else refuse("Use numbers of up to a billion.")
    }
    some(:letter(_)) => refuse("A variable can be compared with a number, but not with a variable.")
    else => refuse("A number is missing.")
  }
}

// Reads "1", "1, 5", "1 or 5" or "±1".
fn Reader.integers(edit self) -> List<Constant> {
  var values = List<Constant>()
  loop {
    has_both_signs = @eat("±")
    value = @integer()
    values.push(value)
    if has_both_signs { values.push(-value) }
    if not @eat_list_separator() { return values }
  }
}

// In "n = 1 or 2" the list goes on, but in "n = 1 or 2 < m" another statement begins.
fn Reader.eat_list_separator(edit self) -> Bool {
  // This looks at most five tokens ahead: a comma, "or", a sign, a number and what follows.
  var ahead = Reader { tokens: @tokens[@at..min(@at + 5, @tokens.size)].list() }
  if not (ahead.eat(", or") or ahead.eat(",") or ahead.eat("or")) { return false }
  after_separator = ahead.at
  _ = ahead.eat("-") or ahead.eat("±")
  if ahead.peek() is not some(:number(_)) { return false }
  ahead.at += 1
  if ahead.comparison() is not none or ahead.peek() is some(:word("|" | "∤" | "divides" | "does")) {
    return false
  }

  @at += after_separator
  true
}

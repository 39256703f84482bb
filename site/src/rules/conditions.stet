// What a case may assume about integers, and what that means. Every claim in this folder comes
// down to the `holds` functions here.
import json { Json }

part saved_conditions

pub const max_constant = 1_000_000_000
pub const max_divisor = 1000

pub type Constant = Int where -max_constant <= it <= max_constant
pub type Divisor = Int where 2 <= it <= max_divisor

pub table Comparison | symbol: Str {
  less               | "<"
  at_most            | "≤"
  equal              | "="
  unequal            | "≠"
  at_least           | "≥"
  greater            | ">"
}

// Some of the remainders that a divisor can leave, such as 1 and 5 after dividing by 6.
pub data Remainders { divisor: Divisor, values: List<Int> }
  where not values.is_empty() and values.all(value => 0 <= value < divisor)

pub type Rule = compare(Comparison, Constant) | leaves(Remainders) | avoids(Remainders)

pub fn leaves(divisor: Divisor, values: List<Int>) -> Rule {
  :leaves(Remainders { divisor, values })
}

// What a fact is about.
pub type Term = alone(Char) | sum(Char, Char) | difference(Char, Char)

pub fn Term.first(self) -> Char {
  match self {
    :alone(variable) | :sum(variable, _) | :difference(variable, _) => variable
  }
}

pub fn Term.second(self) -> Char? {
  match self {
    :alone(_) => none
    :sum(_, variable) | :difference(_, variable) => variable
  }
}

pub fn Term.is_relation(self) -> Bool { self is not :alone(_) }

// Whether this term relates the variable to another.
pub fn Term.ties(self, variable: Char) -> Bool {
  match self {
    :alone(_) => false
    :sum(one, other) | :difference(one, other) => one == variable or other == variable
  }
}

// The sum of two 64-bit integers may need more bits.
pub fn Term.at(self, point: Point) -> i128 {
  match self {
    :alone(variable) => point.at(variable)
    :sum(one, other) => i128(point.at(one)) + point.at(other)
    :difference(one, other) => i128(point.at(one)) - point.at(other)
  }
}

// One thing that's said about one variable, or about the sum or difference of two.
pub data Fact { term: Term, rule: Rule }

// Facts that are joined by "and".
pub type Clause = List<Fact>

// Clauses that are joined by "or".
pub data Condition { clauses: List<Clause> }

// An integer for every variable. One that hasn't been given a value is 0.
pub data Point { values: Map<Char, Int> = Map() }

pub fn Point.at(self, variable: Char) -> Int { @values.get(variable) else 0 }

pub fn Point.moved(self, variable: Char, value: Int) -> Point {
  claim result.at(variable) == value
  claim every other: Char { other == variable or result.at(other) == @at(other) }

  var values = copy @values
  values[variable] = value
  Point { values }
}

// The facts that pin these variables to this point, or none if a value is too large to write.
pub fn Point.as_clause(self, variables: [Char]) -> Clause? {
  var facts = List<Fact>()
  for variable in variables {
    value = try Constant.of(@at(variable))
    facts.push(Fact { term: :alone(variable), rule: :compare(:equal, value) })
  }

  facts
}

// A remainder is never negative, so −1 leaves 2 when it's divided by 3.
pub fn Rule.holds(self, value: i128) -> Bool {
  match self {
    :compare(:less, constant) => value < constant
    :compare(:at_most, constant) => value <= constant
    :compare(:equal, constant) => value == constant
    :compare(:unequal, constant) => value != constant
    :compare(:at_least, constant) => value >= constant
    :compare(:greater, constant) => value > constant
    :leaves(listed) => listed.values.has(Int(value.floor_mod(listed.divisor)))
    :avoids(listed) => not listed.values.has(Int(value.floor_mod(listed.divisor)))
  }
}

pub fn passes(rules: [Rule], value: i128) -> Bool { rules.all(rule => rule.holds(value)) }

pub fn Fact.holds(self, point: Point) -> Bool { @rule.holds(@term.at(point)) }

pub fn all_hold(facts: [Fact], point: Point) -> Bool { facts.all(fact => fact.holds(point)) }

pub fn Condition.holds(self, point: Point) -> Bool {
  @clauses.any(clause => all_hold(clause, point))
}

// The point satisfies all that a case inherits, or all of any other list of conditions.
pub spec fn admits(assumptions: [Condition], point: Point) -> Bool {
  assumptions.all(condition => condition.holds(point))
}

// The condition that assumes nothing.
pub fn always() -> Condition {
  claim every point: Point { result.holds(point) }

  Condition { clauses: [[]] }
}

pub fn Condition.is_always(self) -> Bool { @clauses.any(clause => clause.is_empty()) }

table opposite_of(comparison: Comparison) -> Comparison {
  :less     => :at_least
  :at_most  => :greater
  :equal    => :unequal
  :unequal  => :equal
  :at_least => :less
  :greater  => :at_most
}

pub fn Rule.opposite(self) -> Rule {
  claim every value: i128 { result.holds(value) != @holds(value) }

  match self {
    :compare(comparison, constant) => :compare(opposite_of(comparison), constant)
    :leaves(listed) => :avoids(listed)
    :avoids(listed) => :leaves(listed)
  }
}

pub fn Fact.opposite(self) -> Fact {
  claim every point: Point { result.holds(point) != @holds(point) }

  Fact { term: @term, rule: @rule.opposite() }
}

// The comparison that says the same with its two sides the other way round, as > is to <.
pub table flipped(comparison: Comparison) -> Comparison {
  :less     => :greater
  :at_most  => :at_least
  :equal    => :equal
  :unequal  => :unequal
  :at_least => :at_most
  :greater  => :less
}

// The rule that −n passes when n passes this one.
pub fn Rule.negated(self) -> Rule {
  match self {
    :compare(comparison, constant) => :compare(flipped(comparison), -constant)
    :leaves(listed) => :leaves(listed.negated())
    :avoids(listed) => :avoids(listed.negated())
  }
}

fn Remainders.negated(self) -> Remainders {
  values = @values.map(value => if value == 0 { 0 } else { @divisor - value })
  Remainders { divisor: @divisor, values: values.sorted() }
}

// The same fact with its variables the other way round, as b > a is to a < b.
pub fn Fact.flipped(self) -> Fact {
  claim every point: Point { result.holds(point) == @holds(point) }

  match @term {
    :alone(_) => self
    :sum(one, other) => Fact { term: :sum(other, one), rule: @rule }
    :difference(one, other) => Fact { term: :difference(other, one), rule: @rule.negated() }
  }
}

// Whether the variables are out of alphabetical order.
pub fn Fact.is_backward(self) -> Bool { @term.second() is some(second) and second < @term.first() }

// A comparison has no divisor, so it counts as 1.
pub fn Rule.divisor(self) -> Int {
  match self {
    :compare(_, _) => 1
    :leaves(listed) | :avoids(listed) => listed.divisor
  }
}

pub fn Condition.facts(self) -> List<Fact> { @clauses.flat_map(clause => clause) }

// The variables that these facts mention, once each and in alphabetical order.
pub fn variables_of(facts: [Fact]) -> List<Char> {
  var variables = List<Char>()
  for fact in facts {
    if not variables.has(fact.term.first()) { variables.push(fact.term.first()) }
    if fact.term.second() is some(second) and not variables.has(second) { variables.push(second) }
  }

  variables.sorted()
}

pub fn rules_about(facts: [Fact], term: Term) -> List<Rule> {
  claim every value: i128 {
    result.all(rule => rule.holds(value))
      == every fact in facts { fact.term != term or fact.rule.holds(value) }
  }

  facts.filter(fact => fact.term == term).map(fact => fact.rule)
}

// Exchanges two variables in a condition.
import ./conditions { Condition, Fact, Point, Term }

pub data Swap { one: Char, other: Char }

// The swaps of two of the proof's variables that touch this condition, in alphabetical order.
pub fn choices(condition: Condition, variables: [Char]) -> List<Swap> {
  own = conditions.variables_of(condition.facts())
  letters = variables.sorted_by(letter => "{letter}".lower_ascii())
  var found = List<Swap>()
  for at, one in letters {
    for other in letters[at + 1..] {
      if own.has(one) or own.has(other) { found.push(Swap { one, other }) }
    }
  }

  found
}

// The two points have the same integers, but with the values of the two variables exchanged.
pub spec fn are_exchanged(point: Point, exchanged: Point, swap: Swap) -> Bool {
  exchanged.at(swap.one) == point.at(swap.other)
    and exchanged.at(swap.other) == point.at(swap.one)
    and every variable: Char {
      variable == swap.one or variable == swap.other or exchanged.at(variable) == point.at(variable)
    }
}

pub fn Swap.of_condition(self, condition: Condition) -> Condition {
  claim every point: Point {
    every exchanged: Point {
      if are_exchanged(point, exchanged, self) { result.holds(point) == condition.holds(exchanged) }
    }
  }

  Condition { clauses: condition.clauses.map(clause => clause.map(fact => @of_fact(fact))) }
}

fn Swap.of_fact(self, fact: Fact) -> Fact {
  claim every point: Point {
    every exchanged: Point {
      if are_exchanged(point, exchanged, self) { result.holds(point) == fact.holds(exchanged) }
    }
  }

  term: Term = match fact.term {
    :alone(variable) => :alone(@of_variable(variable))
    :sum(one, other) => :sum(@of_variable(one), @of_variable(other))
    :difference(one, other) => :difference(@of_variable(one), @of_variable(other))
  }

  // A reader expects b < a as the mirror of a < b, but not b + a for a + b.
  renamed = Fact { ..fact, term }
  if term is :sum(_, _) and renamed.is_backward() { renamed.flipped() } else { renamed }
}

fn Swap.of_variable(self, variable: Char) -> Char {
  if variable == @one { @other } else if variable == @other { @one } else { variable }
}

// The splits that most proofs begin with.
import ./conditions { Condition, Divisor, Fact, Rule, Term }

pub table UsualSplit | label: Str | divisor: Divisor? {
  sign               | "sign"     | none
  parity             | "parity"   | 2
  mod_3              | "mod 3"    | 3
  mod_4              | "mod 4"    | 4
  mod_5              | "mod 5"    | 5
  mod_6              | "mod 6"    | 6
}

pub fn UsualSplit.conditions(self, variable: Char) -> List<Condition> { @of_term(:alone(variable)) }

// The pairs that are offered for comparing. With more variables there would be too many.
pub fn pairs(variables: [Char]) -> List<(Char, Char)> {
  match variables {
    [a, b] => [(a, b)]
    [a, b, c] => [(a, b), (a, c), (b, c)]
    else => []
  }
}

pub fn comparing(one: Char, other: Char) -> List<Condition> {
  UsualSplit.sign.of_term(:difference(one, other))
}

fn UsualSplit.of_term(self, term: Term) -> List<Condition> {
  rules: List<Rule> = match @divisor {
    some(divisor) => List.filled_by(divisor, value => conditions.leaves(divisor, [value]))
    none => [:compare(:less, 0), :compare(:equal, 0), :compare(:greater, 0)]
  }

  rules.map(rule => Condition { clauses: [[Fact { term, rule }]] })
}

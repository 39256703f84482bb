// Writes conditions as a mathematician would.
import ./conditions { Clause, Comparison, Condition, Fact, Point, Remainders }

// This has a true minus sign, and not a hyphen.
pub fn number(value: Int) -> Text { "{value}".replace("-", "−") }

// Returns "a", "a and b" or "a, b and c".
pub fn listed(items: [Text]) -> Text {
  last = items.last() else return ""
  if items.size == 1 { return last }
  "{items[..items.size - 1].join(", ")} and {last}"
}

pub fn point(at: Point, variables: [Char]) -> Text {
  variables.map(variable => "{variable} = {number(at.at(variable))}").join(", ")
}

pub fn condition(it: Condition) -> Text {
  if it.is_always() { return "always" }
  if it.clauses.is_empty() { return "never" }
  it.clauses
    .map(facts => {
      parts = clause_parts(facts)
      text = parts.join(" and ")
      if parts.size > 1 and it.clauses.size > 1 { "({text})" } else { text }
    })
    .join(" or ")
}

// A lower bound that's followed by an upper one is written as one part, as in 0 < n ≤ 5.
fn clause_parts(facts: Clause) -> List<Text> {
  var parts = List<Text>(), at = 0
  while at < facts.size {
    if facts.get(at + 1) is some(next) and range(facts[at], next) is some(text) {
      parts.push(text)
      at += 2
    } else {
      parts.push(fact(facts[at]))
      at += 1
    }
  }

  parts
}

fn range(lower: Fact, upper: Fact) -> Text? {
  :compare(above, low) = lower.rule else return none
  :compare(below, _) = upper.rule else return none
  is_range = (above is :greater | :at_least) and (below is :less | :at_most)
  if not is_range or lower.variable != upper.variable { return none }
  "{number(low)} {mirrored(above).symbol} {fact(upper)}"
}

// The comparison that says the same with its two sides swapped.
pub table mirrored(comparison: Comparison) -> Comparison {
  :less     => :greater
  :at_most  => :at_least
  :equal    => :equal
  :unequal  => :unequal
  :at_least => :at_most
  :greater  => :less
}

fn fact(it: Fact) -> Text {
  match it.rule {
    :compare(comparison, constant) => "{it.variable} {comparison.symbol} {number(constant)}"
    :leaves(remainders) => "{it.variable} {congruence(remainders, true)}"
    :avoids(remainders) => "{it.variable} {congruence(remainders, false)}"
  }
}

fn congruence(remainders: Remainders, is_wanted: Bool) -> Text {
  if remainders.divisor == 2 and remainders.values is [only] {
    return if (only == 0) == is_wanted { "is even" } else { "is odd" }
  }

  values = remainders.values.map(value => "{value}").join(", ")
  "{if is_wanted { "≡" } else { "≢" }} {values} (mod {remainders.divisor})"
}

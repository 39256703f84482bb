// Writes conditions as a mathematician would.
import ./conditions { Clause, Comparison, Condition, Fact, Point, Remainders, Term }

// This has a true minus sign, and not a hyphen.
pub fn number(value: Int) -> Text { "{value}".replace("-", "−") }

// Returns "a", "a and b" or "a, b and c".
pub fn listed(items: [Text]) -> Text {
  last = items.last() else return ""
  if items.size == 1 { return last }
  "{items[..items.size - 1].join(", ")} and {last}"
}

pub fn point(at: Point, variables: [Char]) -> Text {
  variables.map(variable => "{variable} = {number(at.at(variable))}").join(", ")
}

pub fn condition(it: Condition) -> Text {
  if it.is_always() { return "always" }
  if it.clauses.is_empty() { return "never" }
  it.clauses
    .map(facts => {
      parts = clause_parts(facts)
      text = parts.join(" and ")
      if parts.size > 1 and it.clauses.size > 1 { "({text})" } else { text }
    })
    .join(" or ")
}

// Comparisons that lead from one to the next are written as one part, as in 0 < a ≤ b.
fn clause_parts(clause: Clause) -> List<Text> {
  facts = with_plain_equations(clause)
  var parts = List<Text>(), at = 0
  while at < facts.size {
    (up, down) = (chain(facts[at..], rising), chain(facts[at..], falling))
    links = if up.size >= down.size { up } else { down }
    if links.size > 1 {
      parts.push(links[0].left + links.map(it => " {it.comparison.symbol} {it.right}").join(""))
    } else {
      parts.push(fact(facts[at]))
    }

    at += max(1, links.size)
  }

  parts
}

// Turns a ≤ b and a ≥ b into a = b. This is done whenever a condition is shown, even one that was
// typed, so it only looks at pairs of facts. A draft has already had its equations searched for, by
// with_forced_equations in wording/simplifying.stet.
fn with_plain_equations(clause: Clause) -> Clause {
  var facts = List<Fact>()
  for next in clause {
    if reversed(next) is some(other)
        and edit facts.first_where(it => it == other or it == other.flipped()) is some(earlier)
        and earlier.rule is :compare(_, constant) {
      earlier.rule = :compare(:equal, constant)
    } else {
      facts.push(next)
    }
  }

  facts
}

// Gives a ≥ b for a ≤ b.
fn reversed(it: Fact) -> Fact? {
  :compare(comparison, constant) = it.rule else return none
  if not it.term.is_relation() or comparison is not :at_most | :at_least { return none }
  Fact { ..it, rule: :compare(conditions.flipped(comparison), constant) }
}

// A comparison with its two sides written out.
data Link { left: Text, comparison: Comparison, right: Text, is_relation: Bool }

fn link(it: Term, comparison: Comparison, constant: Int) -> Link {
  (left, right) = if it is :difference(one, other) {
    ("{one}", shifted(other, constant))
  } else {
    (term(it), number(constant))
  }

  Link { left, comparison, right, is_relation: it.is_relation() }
}

// The fact as a step up a chain, flipped if need be.
fn rising(it: Fact) -> Link? {
  :compare(comparison, constant) = it.rule else return none
  step = link(it.term, comparison, constant)
  match comparison {
    :less | :at_most | :equal => step
    :greater | :at_least => Link {
      left: step.right,
      comparison: conditions.flipped(comparison),
      right: step.left,
      is_relation: step.is_relation,
    }
    :unequal => none
  }
}

// A chain goes down only if that's how its facts were put.
fn falling(it: Fact) -> Link? {
  :compare(comparison, constant) = it.rule else return none
  if comparison is :greater | :at_least | :equal {
    link(it.term, comparison, constant)
  } else {
    none
  }
}

// Whether the two facts are written as a chain, when one follows the other.
pub fn leads_to(one: Fact, next: Fact) -> Bool {
  rising(one) is some(lower) and rising(next) is some(upper) and lower.leads_to(upper)
}

// The links of the chain that the facts begin with.
fn chain(facts: [Fact], link_for: fn(Fact) -> Link?) -> List<Link> {
  var links = List<Link>()
  for it in facts {
    next = link_for(it) else break
    if links.last() is some(last) and not last.leads_to(next) { break }
    links.push(next)
  }

  links
}

// Links are joined by a variable, and nobody writes 0 < n = 3.
fn Link.leads_to(self, next: Link) -> Bool {
  @right == next.left
    and @right.chars.list().any(c => not c.is_digit() and c != '−')
    and (@is_relation or next.is_relation or (@comparison != :equal and next.comparison != :equal))
}

fn term(it: Term) -> Text {
  match it {
    :alone(variable) => "{variable}"
    :sum(one, other) => "{one} + {other}"
    :difference(one, other) => "{one} − {other}"
  }
}

fn shifted(variable: Char, amount: Int) -> Text {
  if amount == 0 { return "{variable}" }
  "{variable} {if amount > 0 { "+" } else { "−" }} {amount.abs()}"
}

fn fact(it: Fact) -> Text {
  match it.rule {
    :compare(comparison, constant) => {
      sides = link(it.term, comparison, constant)
      "{sides.left} {comparison.symbol} {sides.right}"
    }
    :leaves(remainders) => congruence(it.term, remainders, true)
    :avoids(remainders) => congruence(it.term, remainders, false)
  }
}

fn congruence(it: Term, remainders: Remainders, is_wanted: Bool) -> Text {
  modulus = "(mod {remainders.divisor})"
  if remainders.divisor == 2 and remainders.values is [only] {
    is_even = (only == 0) == is_wanted
    if it is :difference(one, other) { return "{one} {congruent(is_even)} {other} {modulus}" }
    return "{term(it)} is {if is_even { "even" } else { "odd" }}"
  }

  if it is :difference(one, other) and remainders.values is [only] {
    return "{one} {congruent(is_wanted)} {shifted(other, only)} {modulus}"
  }

  values = remainders.values.map(value => "{value}").join(", ")
  "{term(it)} {congruent(is_wanted)} {values} {modulus}"
}

fn congruent(is_so: Bool) -> Str {
  if is_so { "≡" } else { "≢" }
}

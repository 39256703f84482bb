// Turns what's typed about sums, such as a + 1 ≤ b, into facts.
import ./conditions { Comparison, Constant, Fact, Remainders, Rule, Term }
import ./tokens { refuse }

pub const no_variable = "A variable belongs there. That’s one letter, such as n."
pub const too_large = "Use numbers of up to a billion."
pub const what_can_be_typed = "You can add or subtract two, as in a < b + 2 or a + b ≥ 0."

// Some letters that are added, some that are taken away, and a constant.
pub data Sum { added: List<Char> = [], taken: List<Char> = [], constant: Int = 0 }

pub fn Sum.is_number(self) -> Bool { @added.is_empty() and @taken.is_empty() }

pub fn Sum.add(edit self, other: Sum) {
  @added.extend(other.added)
  @taken.extend(other.taken)
  @constant += other.constant
}

pub fn Sum.negated(self) -> Sum { Sum { added: @taken, taken: @added, constant: -@constant } }

pub fn Sum.minus(self, other: Sum) -> Sum {
  var total = copy self
  total.add(other.negated())
  total
}

// The side that has no constant is the fact's subject, so 5 ≤ n is n ≥ 5 and a + 1 ≤ b is
// b ≥ a + 1.
pub fn compared(left: Sum, comparison: Comparison, right: Sum) -> Fact {
  if left.constant != 0 and right.constant == 0 and not right.is_number() {
    return right.minus(left).passing(:compare(conditions.flipped(comparison), 0))
  }

  left.minus(right).passing(:compare(comparison, 0))
}

// The fact that this sum passes the rule.
pub fn Sum.passing(self, rule: Rule) -> Fact {
  letters = @added + @taken
  if letters.first_where(letter => letters.count(it => it == letter) > 1) is some(repeated) {
    refuse("Use {repeated} only once in a comparison or a remainder, as in a < b + 1 or a > 0.")
  }

  if @added.is_empty() and not @taken.is_empty() { return @negated().passing(rule.negated()) }
  term: Term = match (@added[..], @taken[..]) {
    ([], []) => refuse(no_variable)
    ([only], []) => :alone(only)
    ([one, other], []) => :sum(one, other)
    ([one], [other]) => :difference(one, other)
    else => refuse("A comparison or a remainder has at most two variables. {what_can_be_typed}")
  }

  Fact { term, rule: before_adding(rule, @constant) }
}

// The rule that n passes when n + amount passes this one.
fn before_adding(rule: Rule, amount: Int) -> Rule {
  match rule {
    :compare(comparison, constant) =>
      :compare(comparison, Constant.of(constant - amount) else refuse(too_large))
    :leaves(listed) => :leaves(lowered(listed, amount))
    :avoids(listed) => :avoids(lowered(listed, amount))
  }
}

fn lowered(listed: Remainders, amount: Int) -> Remainders {
  values = listed.values.map(value => (value - amount).floor_mod(listed.divisor))
  Remainders { divisor: listed.divisor, values: values.sorted() }
}

import ./conditions { Condition, Fact, Rule }
import ./parser { parse }
import ./samples { CaseSketch, Sketch, statuses }
import ./notation

type Rewording = keep | flip | shift | both

// Puts b > a, a ≤ b − 1 or b ≥ a + 1 for a < b.
fn reworded(fact: Fact, rewording: Rewording) -> Fact {
  rule: Rule = match fact.rule {
    _ if rewording is :keep | :flip => fact.rule
    :compare(:less, constant) => :compare(:at_most, constant - 1)
    :compare(:at_most, constant) => :compare(:less, constant + 1)
    :compare(:at_least, constant) => :compare(:greater, constant - 1)
    :compare(:greater, constant) => :compare(:at_least, constant + 1)
    else => fact.rule
  }

  shifted = Fact { term: fact.term, rule }
  if rewording is :flip | :both { shifted.flipped() } else { shifted }
}

// Each case is reworded in its own way, written out and typed back in.
fn retyped(case: Case, seed: Int) -> Case {
  rewording = Rewording.all[(seed / 2.pow(case.id % 8)) % 4]
  clauses = case.condition.clauses.map(clause => clause.map(fact => reworded(fact, rewording)))
  condition = parse(notation.condition(Condition { clauses })) catch it { panic("{it.advice}") }
  Case { ..case, condition, cases: case.cases.map(child => retyped(child, seed)) }
}

test "rewording an outline changes no status, even beside a case that's undecided" (
  assumption: Sketch?,
  sketches: List<CaseSketch>,
  seed: u16,
  has_hard_case: Bool,
) {
  set_time_limit(120s)
  var root = samples.generated(assumption, sketches)
  if has_hard_case {
    root.cases.push(Case { id: 99, condition: parse("a ≡ b (mod 100) and a + b odd") })
  }

  expect statuses(review.review(retyped(root, seed))) == statuses(review.review(root))
}

test "each way of writing a < b means the same" {
  other = parse(each("b > a", "a + 1 ≤ b", "a − b < 0", "b − a ≥ 1", "−a > −b", "a ≤ b − 1"))
  expect samples.points().all(point => other.holds(point) == (point.at('a') < point.at('b')))
}

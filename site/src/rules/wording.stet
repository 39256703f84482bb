// Finds a short condition that picks out part of a region.
import ./conditions { Clause, Condition, Point }
import ./regions { Region }
import ./search { TooHard }
import ./tidying

// Within `context`, the result holds on `target` and nowhere else. A neat wording is used only if
// it passes that test, and otherwise the target's own description is.
pub fn describe(target: Region, context: Region) -> Condition {
  claim every point: Point {
    not context.has(point) or result.holds(point) == target.has(point)
  }

  {
    neat = propose(target, context)
    if context.within(neat).equals(target) { return neat }
  } catch TooHard {} {}

  target.condition()
}

fn propose(target: Region, context: Region) -> Condition {
  forbidden = context.outside(target.condition())
  var clauses = List<Clause>()
  for block in target.blocks {
    if not is_covered(block.facts, clauses, context) {
      clauses.append(shortest(block.facts, forbidden))
    }
  }

  // A later clause may have made an earlier one needless.
  for at in reverse 0..clauses.size {
    clause = clauses.remove(at)
    if not is_covered(clause, clauses, context) { clauses.insert(at, clause) }
  }

  var ordered = clauses.map(clause => tidying.in_reading_order(clause)).map(it => (place(it), it))
  ordered.sort_by(it => it.0)
  Condition { clauses: ordered.map(it => it.1) }
}

// Clauses are read in the order of their variables, and then along the number line.
fn place(clause: Clause) -> (Char, Int) {
  variable = clause.first()?.variable else ' '
  (variable, regions.everything().within_clause(clause).example()?.at(variable) else 0)
}

fn is_covered(clause: Clause, others: List<Clause>, context: Region) -> Bool {
  context.within_clause(clause).outside(Condition { clauses: others }).is_empty()
}

// Tidying first uses what's inherited, and turns "odd, and not 1 mod 4" into "3 mod 4". Pruning
// first keeps it out. Either may come out shorter.
fn shortest(clause: Clause, forbidden: Region) -> List<Clause> {
  bare = pruned(clause, forbidden)
  var best = tidying.tidy(clause).map(it => pruned(it, forbidden))
  for other in [tidying.tidy(bare).map(it => pruned(it, forbidden)), [bare].list()] {
    if tidying.weight(other) < tidying.weight(best) { best = other }
  }

  best
}

// Leaves out each fact that isn't needed to keep clear of the forbidden points.
fn pruned(clause: Clause, forbidden: Region) -> Clause {
  var facts = copy clause, at = 0
  while at < facts.size {
    fact = facts.remove(at)

    // Any forbidden point that gets in must fail this fact, and asking that first saves work.
    if not forbidden.within_clause([fact.opposite()] + copy facts).is_empty() {
      facts.insert(at, fact)
      at += 1
    }
  }

  facts
}

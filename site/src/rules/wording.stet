// Finds a short condition that picks out part of a region.
import ./budgets { Budget, TooHard }
import ./conditions { Clause, Condition, Point, Term }
import ./regions { Region }
import ./tidying

// Within `context`, the result holds on `target` and nowhere else. A neat wording is used only if
// it's found within the budget and passes that test, and otherwise the target's own description is.
// It fails if neither fits in `most` clauses.
pub fn describe(target: Region, context: Region, most: Size, edit budget: Budget) -> Condition {
  claim if succeeds {
    result.clauses.size <= most and every point: Point {
      not context.has(point) or result.holds(point) == target.has(point)
    }
  }

  {
    var neat = propose(target, context, most, true, edit budget)

    // Spreading a block over several clauses often reads better, but there may not be room.
    if neat.clauses.size > most { neat = propose(target, context, most, false, edit budget) }
    if neat.clauses.size <= most and context.within(neat, edit budget).equals(target, edit budget) {
      return neat
    }
  } catch TooHard {} {}

  if target.blocks.size > most { fail TooHard {} }
  target.condition()
}

fn propose(
  target: Region,
  context: Region,
  most: Size,
  may_spread: Bool,
  edit budget: Budget,
) -> Condition {
  forbidden = context.outside(target.condition(), edit budget)
  var clauses = List<Clause>(), blocks_worded = 0
  for block in target.blocks {
    if is_covered(block.facts, clauses, context, edit budget) { continue }

    // Some of these may turn out to be needless, so there's room for twice as many as will fit.
    if blocks_worded == 2 * most { fail TooHard {} }
    blocks_worded += 1
    for clause in shortest(block.facts, forbidden, may_spread, edit budget) {
      room = if may_spread { most - clauses.size } else { 1 }
      clauses.append(match tidying.around_runs(clause, block.facts, room, edit budget) {
        [whole] => [whole].list()
        parts => parts.flat_map(part => shortest(part, forbidden, false, edit budget))
      })
    }
  }

  // A later clause may have made an earlier one needless.
  for at in reverse 0..clauses.size {
    clause = clauses.remove(at)
    if not is_covered(clause, clauses, context, edit budget) { clauses.insert(at, clause) }
  }

  var ordered =
    tidying.joined(clauses).map(tidying.in_reading_order).map(it => (place(it, edit budget), it))
  ordered.sort_by(it => it.0)
  Condition { clauses: ordered.map(it => it.1) }
}

// Clauses are read in the order of their first terms, and then along the number line.
fn place(clause: Clause, edit budget: Budget) -> ((Bool, Char, Char, Bool), i128) {
  term = clause.first()?.term else Term.alone(' ')
  example = regions.everything().within_clause(clause, edit budget).example() else Point {}
  (tidying.place_of(term), term.at(example))
}

fn is_covered(clause: Clause, others: List<Clause>, context: Region, edit budget: Budget) -> Bool {
  region = context.within_clause(clause, edit budget)
  cover = Condition { clauses: others }
  for other in others { budget.spend_on_trying(other, points: region.blocks.size) }

  // Trying the examples is quick, and usually settles it.
  region.blocks.all(block => cover.holds(block.example))
    and region.outside(cover, edit budget).is_empty()
}

// Tidying first uses what's inherited, and turns "odd, and not 1 mod 4" into "3 mod 4". Pruning
// first keeps it out. Either may come out shorter.
fn shortest(
  clause: Clause,
  forbidden: Region,
  may_spread: Bool,
  edit budget: Budget,
) -> List<Clause> {
  bare = pruned(clause, forbidden, edit budget)
  var best =
    tidying.tidy(clause, may_spread, edit budget).map(it => pruned(it, forbidden, edit budget))
  for other in [
    tidying.tidy(bare, may_spread, edit budget).map(it => pruned(it, forbidden, edit budget)),
    [bare].list(),
  ] {
    if tidying.weight(other) < tidying.weight(best) { best = other }
  }

  best
}

// Leaves out each fact that isn't needed to keep clear of the forbidden points.
fn pruned(clause: Clause, forbidden: Region, edit budget: Budget) -> Clause {
  var facts = copy clause, at = 0
  while at < facts.size {
    fact = facts.remove(at)

    // Any forbidden point that gets in must fail this fact, and asking that first saves work.
    if forbidden.meets([fact.opposite()] + copy facts, edit budget) {
      facts.insert(at, fact)
      at += 1
    }
  }

  facts
}

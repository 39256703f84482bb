// Finds a short condition that picks out part of a region. `propose` gives the steps, most of which
// have a file in wording/. None of them is trusted, since `describe` checks what they propose.
import ./budgets { Budget, TooHard }
import ./conditions { Clause, Condition, Point }
import ./regions { Region }
import ./wording/joining
import ./wording/ordering
import ./wording/runs
import ./wording/simplifying { Layout, simplified }
import ./wording/weighing { weight }

// Within `context`, the result holds on `target` and nowhere else. A neat wording is used only if
// it's found within the budget and passes that test, and otherwise the target's own description is.
// It fails if neither fits in `most` clauses.
pub fn describe(target: Region, context: Region, most: Size, edit budget: Budget) -> Condition {
  claim if succeeds {
    result.clauses.size <= most and every point: Point {
      not context.has(point) or result.holds(point) == target.has(point)
    }
  }

  {
    var neat = propose(target, context, most, :spread, edit budget)

    // Spreading a block over several clauses often reads better, but there may not be room.
    if neat.clauses.size > most { neat = propose(target, context, most, :compact, edit budget) }
    if neat.clauses.size <= most and context.within(neat, edit budget).equals(target, edit budget) {
      return neat
    }
  } catch TooHard {} {}

  if target.blocks.size > most { fail TooHard {} }
  target.condition()
}

// The order matters. Shortening comes first, since it widens clauses, and that's what lets one
// cover another or join it. Joining compares facts as they're written, so it comes before any are
// flipped to read better.
fn propose(
  target: Region,
  context: Region,
  most: Size,
  layout: Layout,
  edit budget: Budget,
) -> Condition {
  short = clauses_for_blocks(target, context, most, layout, edit budget)
  needed = without_needless(short, context, edit budget)
  joined = joining.joined(needed)
  Condition { clauses: ordering.in_reading_order(joined, edit budget) }
}

// Words each block that the clauses so far don't cover.
fn clauses_for_blocks(
  target: Region,
  context: Region,
  most: Size,
  layout: Layout,
  edit budget: Budget,
) -> List<Clause> {
  forbidden = context.outside(target.condition(), edit budget)
  var clauses = List<Clause>(), blocks_worded = 0
  for block in target.blocks {
    if is_covered(block.facts, clauses, context, edit budget) { continue }

    // Some of these may turn out to be needless, so there's room for twice as many as will fit.
    if blocks_worded == 2 * most { fail TooHard {} }
    blocks_worded += 1

    // Runs are looked for once the clause is short, so that only the holes that matter count. Each
    // part then has new bounds, which may let it be shortened again.
    for clause in shortest(block.facts, forbidden, layout, edit budget) {
      room = if layout == :spread { most - clauses.size } else { 1 }
      clauses.append(match runs.around_runs(clause, block.facts, room, edit budget) {
        [whole] => [whole].list()
        parts => parts.flat_map(part => shortest(part, forbidden, :compact, edit budget))
      })
    }
  }

  clauses
}

// A later clause may have made an earlier one needless.
fn without_needless(
  take clauses: List<Clause>,
  context: Region,
  edit budget: Budget,
) -> List<Clause> {
  for at in reverse 0..clauses.size {
    clause = clauses.remove(at)
    if not is_covered(clause, clauses, context, edit budget) { clauses.insert(at, clause) }
  }

  clauses
}

fn is_covered(clause: Clause, others: List<Clause>, context: Region, edit budget: Budget) -> Bool {
  region = context.within_clause(clause, edit budget)
  cover = Condition { clauses: others }
  for other in others { budget.spend_on_trying(other, points: region.blocks.size) }

  // Trying the examples is quick, and usually settles it.
  region.blocks.all(block => cover.holds(block.example))
    and region.outside(cover, edit budget).is_empty()
}

// Simplifying first uses what's inherited, and turns "odd, and not 1 mod 4" into "3 mod 4". Pruning
// first keeps it out. Either may come out shorter.
fn shortest(
  clause: Clause,
  forbidden: Region,
  layout: Layout,
  edit budget: Budget,
) -> List<Clause> {
  bare = pruned(clause, forbidden, edit budget)
  var best = simplified(clause, layout, edit budget).map(it => pruned(it, forbidden, edit budget))
  for other in [
    simplified(bare, layout, edit budget).map(it => pruned(it, forbidden, edit budget)),
    [bare].list(),
  ] {
    if weight(other) < weight(best) { best = other }
  }

  best
}

// Leaves out each fact that isn't needed to keep clear of the forbidden points.
fn pruned(clause: Clause, forbidden: Region, edit budget: Budget) -> Clause {
  var facts = copy clause, at = 0
  while at < facts.size {
    fact = facts.remove(at)

    // Any forbidden point that gets in must fail this fact, and asking that first saves work.
    if forbidden.meets([fact.opposite()] + copy facts, edit budget) {
      facts.insert(at, fact)
      at += 1
    }
  }

  facts
}

// Exact sets of points, which may be infinite.
//
// A region is a union of blocks, and a block is the set where some facts all hold. Each block
// carries one of its own points, so a region that isn't empty can always show why.
//
// Whatever has to search or compare pays from its caller's budget. It fails with TooHard if that
// runs out, or if a region would have more than `max_blocks`.
import ./budgets { Budget, TooHard }
import ./conditions { Clause, Condition, Fact, Point, Term, admits, all_hold }
import ./implications { plainly_implies }
import ./ranking
import ./relations
import ./search

pub const max_blocks = 1000

pub type Block { pub readonly facts: List<Fact>, pub readonly example: Point }
  claim all_hold(@facts, @example)

pub fn Block.has(self, point: Point) -> Bool { all_hold(@facts, point) }

fn Block.is_plainly_inside(self, other: Block) -> Bool {
  claim every point: Point {
    if result and @has(point) { other.has(point) }
  }

  other.has(@example) and other.facts.all(fact => @facts.any(known => plainly_implies(known, fact)))
}

// The part of this block where the fact holds, or none if there's no such part.
fn Block.narrowed(self, fact: Fact, edit budget: Budget) -> Block? {
  claim if succeeds {
    every point: Point { is_in(result, point) == (@has(point) and fact.holds(point)) }
  }

  // A block has its relations one way round, so that it's plain when two are about the same term.
  if fact.is_backward() {
    @narrowed_by(fact.flipped(), edit budget)
  } else {
    @narrowed_by(fact, edit budget)
  }
}

fn Block.narrowed_by(self, fact: Fact, edit budget: Budget) -> Block? {
  claim if succeeds {
    every point: Point { is_in(result, point) == (@has(point) and fact.holds(point)) }
  }

  // The known facts are compared with this one, and with its opposite.
  budget.spend_on_comparing(@facts, fact.rule, times: 2)
  if @facts.any(known => plainly_implies(known, fact)) { return self }
  opposite = fact.opposite()
  if @facts.any(known => plainly_implies(known, opposite)) { return none }

  // Needless facts go, or a block would carry one for each case that came before it.
  var facts = @facts.filter(known => not plainly_implies(fact, known))
  facts.push(fact)
  prove every point: Point {
    all_hold(facts, point) == (@has(point) and fact.holds(point))
  }

  if fact.holds(@example) { return Block { facts, example: copy @example } }

  example = try mended(@example, fact.term, facts, edit budget)
  Block { facts, example }
}

// A point where all the facts hold. Those that aren't about the term already hold at `start`.
fn mended(start: Point, term: Term, facts: [Fact], edit budget: Budget) -> Point? {
  proved require every fact in facts { fact.term == term or fact.holds(start) }
  claim if succeeds and result is some(point) { all_hold(facts, point) }
  claim if succeeds and result is none {
    every point: Point { not all_hold(facts, point) }
  }

  rules = conditions.rules_about(facts, term)
  prove every point: Point {
    if all_hold(facts, point) { conditions.passes(rules, term.at(point)) }
  }

  value = try search.solve(rules, edit budget)

  // If no other variable is tied to this one, the rest of the point can stay as it is.
  if term is :alone(variable) and not facts.any(fact => fact.term.ties(variable)) {
    return start.moved(variable, value)
  }

  relations.solve(facts, term.first(), start, edit budget)
}

spec fn is_in(block: Block?, point: Point) -> Bool { block is some(found) and found.has(point) }

fn Block.within(self, clause: Clause, edit budget: Budget) -> Block? {
  claim if succeeds {
    every point: Point {
      is_in(result, point) == (@has(point) and all_hold(clause, point))
    }
  }

  // The first fact often leaves nothing, and then the block is never copied.
  var block = try @narrowed(clause.first() else return self, edit budget)
  for at in 1..clause.size {
    invariant every point: Point {
      block.has(point) == (@has(point) and all_hold(clause[..at], point))
    }

    block = try block.narrowed(clause[at], edit budget)
  }

  block
}

// A point is outside a clause if it fails the first fact, or passes that and fails the second, and
// so on.
fn Block.outside(self, clause: Clause, edit budget: Budget) -> Region {
  claim if succeeds {
    every point: Point {
      result.has(point) == (@has(point) and not all_hold(clause, point))
    }
  }

  if @within(clause, edit budget) is none { return Region { blocks: [self] } }
  var pieces = nothing(), rest = self
  for at, fact in clause {
    invariant every point: Point {
      rest.has(point) == (@has(point) and all_hold(clause[..at], point))
        and pieces.has(point) == (@has(point) and not all_hold(clause[..at], point))
    }

    piece = rest.narrowed(fact.opposite(), edit budget) else continue
    pieces.add(piece)
    rest = rest.narrowed(fact, edit budget) else return pieces
  }

  pieces
}

pub data Region { blocks: List<Block> }

pub fn Region.has(self, point: Point) -> Bool { @blocks.any(block => block.has(point)) }

pub fn nothing() -> Region {
  claim every point: Point { not result.has(point) }

  Region { blocks: [] }
}

pub fn everything() -> Region {
  claim every point: Point { result.has(point) }

  Region { blocks: [Block { facts: [], example: Point {} }] }
}

fn Region.add(edit self, take block: Block) {
  claim if succeeds {
    every point: Point {
      @has(point) == ((old self).has(point) or (old block).has(point))
    }
  }

  if @blocks.size >= max_blocks { fail TooHard {} }
  @blocks.push(block)
}

// A block that's plainly here already is left out, or overlapping alternatives would multiply.
pub fn Region.add_all(edit self, other: Region, edit budget: Budget) {
  claim if succeeds {
    every point: Point { @has(point) == ((old self).has(point) or other.has(point)) }
  }

  for block in other.blocks {
    // Comparing two blocks is mostly trying one's facts at the other's example.
    budget.spend_on_trying(block.facts, points: @blocks.size)
    if not @blocks.any(known => block.is_plainly_inside(known)) { @add(block) }
  }
}

// This doesn't look for repeats, so it's quicker where there are unlikely to be any.
fn Region.append(edit self, other: Region) {
  claim if succeeds {
    every point: Point { @has(point) == ((old self).has(point) or other.has(point)) }
  }

  if @blocks.size + other.blocks.size > max_blocks { fail TooHard {} }
  @blocks.extend(other.blocks)
}

// One of the region's points, chosen for its small numbers, or none if it has no points.
pub fn Region.example(self) -> Point? {
  claim if result is some(point) { @has(point) }
  claim if result is none {
    every point: Point { not @has(point) }
  }

  @blocks.min_by(block => ranking.bulk(block.example))?.example
}

pub fn Region.is_empty(self) -> Bool {
  claim result == every point: Point { not @has(point) }

  @example() is none
}

pub fn Region.within(self, condition: Condition, edit budget: Budget) -> Region {
  claim if succeeds {
    every point: Point {
      result.has(point) == (@has(point) and condition.holds(point))
    }
  }

  var kept = nothing()
  for clause in condition.clauses {
    kept.add_all(@within_clause(clause, edit budget), edit budget)
  }

  kept
}

// The points that satisfy all the assumptions.
pub fn admitted(assumptions: [Condition], edit budget: Budget) -> Region {
  claim if succeeds {
    every point: Point { result.has(point) == admits(assumptions, point) }
  }

  var region = everything()
  for condition in assumptions { region = region.within(condition, edit budget) }

  region
}

// Like `within`, where none stands for a region that was too hard to work out.
pub fn try_within(region: Region?, condition: Condition, edit budget: Budget) -> Region? {
  (try region).within(condition, edit budget) catch TooHard {} { none }
}

pub fn Region.within_clause(self, clause: Clause, edit budget: Budget) -> Region {
  claim if succeeds {
    every point: Point {
      result.has(point) == (@has(point) and all_hold(clause, point))
    }
  }

  var kept = nothing()
  for block in @blocks {
    if block.within(clause, edit budget) is some(part) { kept.add(part) }
  }

  kept
}

// Whether the clause holds anywhere in the region. This is much quicker than working out where.
pub fn Region.meets(self, clause: Clause, edit budget: Budget) -> Bool {
  claim if succeeds {
    result == any point: Point { @has(point) and all_hold(clause, point) }
  }

  opposites = clause.map(fact => fact.opposite())
  for block in @blocks {
    // Trying the example is quick, and spares most of the comparing.
    is_plainly_apart = opposites.any(fact => {
      budget.spend(budgets.lookup_factor * budgets.steps_for(fact.rule))
      if not fact.holds(block.example) { return false }
      budget.spend_on_comparing(block.facts, fact.rule)
      block.facts.any(known => plainly_implies(known, fact))
    })

    if is_plainly_apart { continue }
    if block.within(clause, edit budget) is not none { return true }
  }

  false
}

pub fn Region.outside(self, condition: Condition, edit budget: Budget) -> Region {
  claim if succeeds {
    every point: Point {
      result.has(point) == (@has(point) and not condition.holds(point))
    }
  }

  var rest = @outside_clause(condition.clauses.first() else return self, edit budget)
  for clause in condition.clauses[1..] { rest = rest.outside_clause(clause, edit budget) }

  rest
}

fn Region.outside_clause(self, clause: Clause, edit budget: Budget) -> Region {
  claim if succeeds {
    every point: Point {
      result.has(point) == (@has(point) and not all_hold(clause, point))
    }
  }

  var kept = nothing()
  for block in @blocks { kept.append(block.outside(clause, edit budget)) }

  kept
}

// A condition that describes the region exactly, though seldom neatly.
pub fn Region.condition(self) -> Condition {
  claim every point: Point { result.holds(point) == @has(point) }

  Condition { clauses: @blocks.map(block => block.facts) }
}

pub fn Region.is_inside(self, other: Region, edit budget: Budget) -> Bool {
  claim if succeeds {
    result == every point: Point { not @has(point) or other.has(point) }
  }

  @example_outside(other, edit budget) is none
}

// One of this region's points that the other lacks.
pub fn Region.example_outside(self, other: Region, edit budget: Budget) -> Point? {
  claim if succeeds and result is some(point) { @has(point) and not other.has(point) }
  claim if succeeds and result is none {
    every point: Point { not @has(point) or other.has(point) }
  }

  // Taking one block at a time keeps the pieces few.
  condition = other.condition()
  for block in @blocks {
    rest = Region { blocks: [block] }.outside(condition, edit budget)
    if rest.example() is some(point) { return point }
  }

  none
}

pub fn Region.equals(self, other: Region, edit budget: Budget) -> Bool {
  claim if succeeds {
    result == every point: Point { @has(point) == other.has(point) }
  }

  @example_outside(other, edit budget) is none and other.example_outside(self, edit budget) is none
}

// Up to `count` of the region's points, which differ in at least one of these variables. The last
// one varies what the others haven't, so that a free variable doesn't look fixed.
pub fn Region.examples(self, variables: [Char], count: Int, edit budget: Budget) -> List<Point> {
  require count >= 1
  claim every point in result { @has(point) }
  claim result.is_empty() == every point: Point { not @has(point) }

  first = @example() else return []
  var found: List<Point> = [first], rest = self
  while found.size < count {
    invariant every point: Point { not rest.has(point) or @has(point) }

    latest = found[found.size - 1].as_clause(variables) else break
    rest = rest.outside_clause(latest, edit budget) catch TooHard {} { break }
    if found.size == count - 1 {
      rest = rest.away_from(first, ranking.unvaried(variables, found), edit budget)
    }

    found.push(rest.example() else break)
  }

  found
}

// A part of the region, in which as many of these variables as it can find have left their values
// at `start`.
fn Region.away_from(self, start: Point, variables: [Char], edit budget: Budget) -> Region {
  claim every point: Point { not result.has(point) or @has(point) }

  var rest = copy self
  for fact in start.as_clause(variables) else [] {
    moved = rest.within_clause([fact.opposite()], edit budget) catch TooHard {} { continue }

    // Going on with just one block keeps this quick.
    if moved.blocks.min_by(block => ranking.bulk(block.example)) is some(best) {
      rest = Region { blocks: [best] }
    }
  }

  rest
}

// What the page says about one case. The claims on Report are the page's promises, and hold at
// every depth.
import ./budgets { TooHard }
import ./cases { Case }
import ./conditions { Condition, Point, admits }
import ./regions { Region }
import ./splits { Overlap }
import ./trials

const examples_per_gap = 3
const free_values = [0, 1, -1]

pub table Status | label: Str {
  impossible     | "Impossible"     // No integers satisfy this case and those above it.
  unproved       | "Not marked"     // It isn't split, and it isn't marked as proved.
  marked         | "Marked proved"  // It isn't split, and its author has marked it as proved.
  has_gap        | "Has a gap"      // Its cases miss some integers.
  waiting        | "In progress"    // Its cases cover it, but one of them isn't settled.
  complete       | "Complete"       // Its cases cover it, and they're all settled.
  undecided      | "Undecided"      // The question was too large to answer.
}

pub fn Status.is_settled(self) -> Bool { self is :impossible | :marked | :complete }

pub type Report {
  pub readonly key id: Int,
  pub readonly condition: Condition,
  pub readonly is_marked: Bool,
  // The conditions from the top of the outline down to this case's own.
  pub readonly assumptions: List<Condition>,
  pub readonly status: Status,
  pub readonly missed: List<Point>,
  pub readonly overlaps: List<Overlap>,
  // A gap was found, but the overlaps were too hard to work out.
  pub readonly may_hide_overlaps: Bool,
  pub readonly cases: List<Report>,
}
  // Each case inherits the assumptions above it.
  claim every child in @cases { child.assumptions == @assumptions + [child.condition] }

  // A gap comes with integers that satisfy the parent and none of its children.
  claim (@status == :has_gap) == not @missed.is_empty()
  claim every point in @missed { is_missed(@assumptions, @cases, point) }

  // A parent is complete only when its cases cover it, and each possible one is proved.
  claim if @status is :waiting | :complete {
    (every point: Point { not is_missed(@assumptions, @cases, point) })
      and (@status == :complete) == @cases.all(child => child.status.is_settled())
  }

  claim if @status is :has_gap | :waiting | :complete { not @cases.is_empty() }
  claim if @status is :unproved | :marked {
    @cases.is_empty() and @is_marked == (@status == :marked)
  }

  // A case is called impossible exactly when no integers reach it.
  claim if @status != :undecided {
    (@status == :impossible) == every point: Point { not admits(@assumptions, point) }
  }

  // Every overlap is reported, or else the page says that it couldn't check.
  claim if @may_hide_overlaps { @status == :has_gap }
  claim if @status is :has_gap | :waiting | :complete and not @may_hide_overlaps {
    every later in 0..@cases.size {
      every earlier in 0..later {
        splits.lists(@overlaps, earlier, later) or every point: Point {
          not (admits(@cases[later].assumptions, point) and @cases[earlier].condition.holds(point))
        }
      }
    }
  }

  // An overlap comes with integers that satisfy the parent and both children.
  claim every it in @overlaps {
    admits(@assumptions, it.example)
      and it.earlier < it.later < @cases.size
      and @cases[it.earlier].condition.holds(it.example)
      and @cases[it.later].condition.holds(it.example)
  }

spec fn is_missed(assumptions: [Condition], children: [Report], point: Point) -> Bool {
  admits(assumptions, point) and not children.any(child => child.condition.holds(point))
}

// The region, if it could be worked out, has just the points that the assumptions admit.
pub spec fn describes(region: Region?, assumptions: [Condition]) -> Bool {
  if region is some(known) {
    every point: Point { known.has(point) == admits(assumptions, point) }
  }
}

// What has been found out about one case.
data Findings { status: Status, missed: List<Point> = [], overlaps: List<Overlap>? = [] }

// Judges a case whose own cases have been judged. Missed integers vary over all the `variables`.
pub fn judge(
  case: Case,
  take assumptions: List<Condition>,
  allowed: Region?,
  take children: List<Report>,
  variables: [Char],
) -> Report {
  proved require describes(allowed, assumptions)
  proved require every child in children { child.assumptions == assumptions + [child.condition] }
  claim result.id == case.id and result.condition == case.condition
  claim result.is_marked == case.is_marked
  claim result.assumptions == old assumptions and result.cases == old children

  findings = match allowed {
    some(region) if region.is_empty() => Findings { status: :impossible }
    _ if not children.is_empty() => judge_split(assumptions, allowed, children, variables)
    some(_) => Findings { status: if case.is_marked { :marked } else { :unproved } }
    none => Findings { status: :undecided }
  }

  Report {
    id: case.id,
    condition: case.condition,
    is_marked: case.is_marked,
    assumptions,
    status: findings.status,
    missed: findings.missed,
    overlaps: findings.overlaps else [],
    may_hide_overlaps: findings.overlaps is none,
    cases: children,
  }
}

fn judge_split(
  assumptions: [Condition],
  allowed: Region?,
  children: [Report],
  variables: [Char],
) -> Findings {
  proved require describes(allowed, assumptions)
  claim every point in result.missed { is_missed(assumptions, children, point) }

  branches = children.map(child => child.condition)
  mentioned = conditions.variables_of(
    assumptions.flat_map(it => it.facts()) + branches.flat_map(it => it.facts())
  )
  gap = gap_in(allowed, branches)
  var budget = budgets.unlimited()
  found = match gap {
    some(region) => region.examples(mentioned, examples_per_gap, edit budget)
    none => trials.missed(assumptions, branches, mentioned, examples_per_gap)
  }

  if not found.is_empty() {
    missed = spread(found, variables.filter(it => not mentioned.has(it)), assumptions, branches)
    return Findings { status: :has_gap, missed, overlaps: overlaps_in(allowed, branches) }
  }

  if gap is none { return Findings { status: :undecided } }
  overlaps = overlaps_in(allowed, branches) else return Findings { status: :undecided }
  is_settled = children.all(child => child.status.is_settled())
  Findings { status: if is_settled { :complete } else { :waiting }, overlaps }
}

// The split doesn't mention the `free` variables, so each example can give them another value.
fn spread(
  found: [Point],
  free: [Char],
  assumptions: [Condition],
  branches: [Condition],
) -> List<Point> {
  require not found.is_empty()
  claim not result.is_empty()
  claim every point in result {
    found.has(point) or trials.is_missed(assumptions, branches, point)
  }

  if free.is_empty() { return found.list() }
  var points: List<Point> = [found[0]]
  for at in 1..examples_per_gap {
    var point = copy found[at % found.size]
    for variable in free { point.values[variable] = free_values[at] }
    if trials.is_missed(assumptions, branches, point) { points.push(point) }
  }

  points
}

fn gap_in(allowed: Region?, branches: [Condition]) -> Region? {
  splits.gap(try allowed, branches) catch TooHard {} { none }
}

fn overlaps_in(allowed: Region?, branches: [Condition]) -> List<Overlap>? {
  splits.overlaps(try allowed, branches) catch TooHard {} { none }
}

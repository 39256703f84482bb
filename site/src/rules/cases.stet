// The outline of a proof, which is a tree of cases.
import ./conditions { Condition, Fact, Point }

// The case at the top of an outline stands for the whole proof, and its condition is what the
// theorem assumes. `is_marked` says that the author has marked the case as proved. That only counts
// for a case that has no cases of its own.
pub data Case {
  key id: Int = 0,
  condition: Condition,
  reasoning: Text = "",
  is_marked: Bool = false,
  cases: List<Case> = [],
}

// These integers can be followed down to a case that isn't split, and whose mark is as given.
pub spec fn lands(case: Case, point: Point, is_marked: Bool) -> Bool {
  case.condition.holds(point)
    and if case.cases.is_empty() {
      case.is_marked == is_marked
    } else {
      any child in case.cases { lands(child, point, is_marked) }
    }
}

// These integers can be followed down to a gap: a case that's split, and none of whose cases takes
// them. Where cases overlap, the same integers may slip in one and land in another.
pub spec fn slips(case: Case, point: Point) -> Bool {
  case.condition.holds(point)
    and not case.cases.is_empty()
    and ((every child in case.cases { not child.condition.holds(point) })
      or any child in case.cases { slips(child, point) })
}

// Integers that enter a case end up somewhere.
pub proof fn lands_or_slips(case: Case, point: Point) {
  claim case.condition.holds(point)
    == (lands(case, point, true) or lands(case, point, false) or slips(case, point))

  prove every child in case.cases {
    child.condition.holds(point)
      == (lands(child, point, true) or lands(child, point, false) or slips(child, point))
  } by {
    lands_or_slips(child, point)
  }
}

// The two outlines have the same conditions and marks in the same places.
pub spec fn are_alike(one: Case, other: Case) -> Bool {
  one.condition == other.condition
    and one.is_marked == other.is_marked
    and one.cases.size == other.cases.size
    and every at in 0..one.cases.size { are_alike(one.cases[at], other.cases[at]) }
}

// Ids and reasoning make no difference to where integers end up.
pub proof fn alike_treat_alike(one: Case, other: Case, point: Point) {
  require are_alike(one, other)
  claim lands(one, point, true) == lands(other, point, true)
  claim lands(one, point, false) == lands(other, point, false)
  claim slips(one, point) == slips(other, point)

  prove every at in 0..one.cases.size {
    lands(one.cases[at], point, true) == lands(other.cases[at], point, true)
      and lands(one.cases[at], point, false) == lands(other.cases[at], point, false)
      and slips(one.cases[at], point) == slips(other.cases[at], point)
      and one.cases[at].condition == other.cases[at].condition
  } by {
    alike_treat_alike(one.cases[at], other.cases[at], point)
  }
}

// Every fact in this case's condition, and in those below it.
pub fn Case.facts(self) -> List<Fact> { @condition.facts() + @facts_below() }

pub fn Case.facts_below(self) -> List<Fact> { @cases.flat_map(child => child.facts()) }

pub fn Case.variables(self) -> List<Char> { conditions.variables_of(@facts()) }

// This case and all those below it, in the order that they're read.
pub fn Case.flattened(self) -> List<Case> {
  [Case { ..self, cases: [] }] + @cases.flat_map(child => child.flattened())
}

pub fn Case.ids(self) -> List<Int> { [@id] + @cases.flat_map(child => child.ids()) }

// Whether anything is written in this case, or in one below it.
pub fn Case.has_reasoning(self) -> Bool {
  not @reasoning.is_blank() or @cases.any(child => child.has_reasoning())
}

// Gives new ids to all the cases below this one, counting up from `next_id`.
pub fn Case.renumber_below(edit self, edit next_id: Int) {
  claim are_alike(self, old self) and share_reasoning(self, old self) and @id == old @id

  for edit child in @cases {
    child.id = next_id
    next_id += 1
    child.renumber_below(edit next_id)
  }
}

pub fn Case.find(self, id: Int) -> Case? {
  if @id == id { return self }
  for child in @cases {
    if child.find(id) is some(found) { return found }
  }

  none
}

// The two outlines have the same reasoning in the same places.
pub spec fn share_reasoning(one: Case, other: Case) -> Bool {
  one.reasoning == other.reasoning
    and one.cases.size == other.cases.size
    and every at in 0..one.cases.size { share_reasoning(one.cases[at], other.cases[at]) }
}

// The two outlines have the same ids in the same places.
pub spec fn share_ids(one: Case, other: Case) -> Bool {
  one.id == other.id
    and one.cases.size == other.cases.size
    and every at in 0..one.cases.size { share_ids(one.cases[at], other.cases[at]) }
}

pub fn Case.without_reasoning(self) -> Case {
  claim are_alike(result, self) and share_ids(result, self)

  cases = @cases.map(child => child.without_reasoning())
  Case { id: @id, condition: @condition, is_marked: @is_marked, cases }
}

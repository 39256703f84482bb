// A proof as it's saved, and the changes that its author can make to it.
import json { Json }
import ./cases { Case }
import ./conditions { Condition }
import ./marks
import ./reorder
import ./search { TooHard }

pub const max_cases = 300
pub const max_depth_of_cases = 8
const max_id = 1 << 40

pub type Proof { pub readonly statement: Text, pub readonly root: Case }
  claim is_well_formed(@root)

pub Proof is Json

// The outline is within its limits, and no two cases share an id.
fn is_well_formed(root: Case) -> Bool {
  var ids = Set<Int>(), level: List<Case> = [root]
  for _ in 0..=max_depth_of_cases {
    for case in level {
      if ids.size > max_cases or ids.has(case.id) or not 0 <= case.id < max_id { return false }
      ids.add(case.id)
    }

    level = level.flat_map(case => case.cases)
  }

  level.is_empty()
}

pub type Change =
  | restate(Text)
  | write(id: Int, reasoning: Text)
  | mark(id: Int, is_marked: Bool)
  | recondition(id: Int, condition: Condition)
  | add(parent: Int, conditions: List<Condition>)
  | remove(id: Int)
  | move(id: Int, to: Size)
  | split_first_on(parent: Int, variable: Char)

pub table Refusal | message: Str {
  no_such_case    | "That case is no longer there."
  too_large       | "An outline can have up to 300 cases, nested up to 8 deep."
  cannot_reorder  | "These cases can’t be reordered without changing what they cover."
  too_hard        | "These cases are too intricate to reorder."
}

// The cases are given ids here, whatever they had.
pub fn Proof.new(statement: Str, take root: Case) -> Proof {
  var next_id = 1
  root.id = 0
  root.renumber_below(edit next_id)
  checked(statement, root)
}

fn checked(statement: Str, take root: Case) -> Proof {
  if not is_well_formed(root) { fail Refusal.too_large }
  Proof { statement, root }
}

pub fn Proof.after(self, change: Change) -> Proof fails Refusal {
  var root = copy @root
  var next_id = (root.ids().max() else 0) + 1
  match change {
    :restate(statement) => return checked(statement, root)
    :write(id, reasoning) => change_case(edit root, id, (case, _) => case.reasoning = reasoning)
    :mark(id, is_marked) => change_case(edit root, id, (case, _) => case.is_marked = is_marked)
    :recondition(id, condition) => change_case(edit root, id, (case, above) => {
      case = marks.with_condition(case, above, condition)
    })
    :add(parent, conditions) =>
      change_case(edit root, parent, (case, _) => { add_cases(edit case, conditions, next_id) })
    :remove(id) => change_siblings(edit root, id, (siblings, at) => _ = siblings.remove(at))
    :move(id, to) => change_siblings(edit root, id, (siblings, at) => {
      case = siblings.remove(at)
      siblings.insert(min(to, siblings.size), case)
    })
    :split_first_on(parent, variable) => change_case(edit root, parent, (case, above) => {
      found = reorder.split_first_on(case, above, variable) catch TooHard {} {
        fail Refusal.too_hard
      }

      case = found else fail Refusal.cannot_reorder
      case.renumber_below(edit next_id)
    })
  }

  checked(@statement, root)
}

// The parent's own mark goes, so that it doesn't come back unnoticed if these cases are removed.
fn add_cases(edit parent: Case, conditions: [Condition], first_id: Int) {
  parent.is_marked = false
  for at, condition in conditions { parent.cases.push(Case { id: first_id + at, condition }) }
}

// The closure is given the case, and the conditions that it inherits.
fn change_case(edit root: Case, id: Int, change: fn(edit Case, [Condition]) fails Refusal)
    fails Refusal {
  path = root.path_to(id) else fail Refusal.no_such_case
  change_at(edit root, path, [], change)
}

fn change_siblings(edit root: Case, id: Int, change: fn(edit List<Case>, Size)) fails Refusal {
  path = root.path_to(id) else fail Refusal.no_such_case
  at = path.last() else fail Refusal.no_such_case
  change_at(edit root, path[..path.size - 1], [], (parent, _) => change(edit parent.cases, at))
}

fn change_at(
  edit case: Case,
  path: [Size],
  above: [Condition],
  change: fn(edit Case, [Condition]) fails Refusal,
) fails Refusal {
  [at, ..] = path else return change(edit case, above)
  inherited = above + [case.condition]
  change_at(edit case.cases[at], path[1..], inherited, change)
}

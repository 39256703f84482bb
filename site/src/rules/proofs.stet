// A proof as it's saved, and the one way to change it.
import json { Json }
import ./cases { Case, lands }
import ./changes { Change, Refusal }
import ./conditions { Point }
import ./paths { case_at }
import ./reorder

pub const max_cases = 300
pub const max_depth_of_cases = 8
const max_id = 1 << 40

pub type Proof { pub readonly statement: Text, pub readonly root: Case }
  claim is_well_formed(@root)

pub Proof is Json

// The outline is within its limits, and no two cases share an id.
fn is_well_formed(root: Case) -> Bool {
  var ids = Set<Int>(), level: List<Case> = [root]
  for _ in 0..=max_depth_of_cases {
    for case in level {
      if ids.size > max_cases or ids.has(case.id) or not 0 <= case.id < max_id { return false }
      ids.add(case.id)
    }

    level = level.flat_map(case => case.cases)
  }

  level.is_empty()
}

// The cases are given ids here, whatever they had.
pub fn Proof.new(statement: Str, take root: Case) -> Proof {
  var next_id = 1
  root.id = 0
  root.renumber_below(edit next_id)
  checked(statement, root)
}

fn checked(statement: Str, take root: Case) -> Proof {
  if not is_well_formed(root) { fail Refusal.too_large }
  Proof { statement, root }
}

// Every change to a proof is made here.
pub fn Proof.after(self, change: Change) -> Proof fails Refusal {
  // It's made in the case that it names, given all that the case inherits, and nowhere else.
  claim if succeeds {
    any path: List<Size> { is_made_at(path, change, @root, result.root) }
  }

  claim if succeeds {
    result.statement == if change is :restate(text) { text } else { @statement }
  }

  // The harm to rule out is that integers come to count as proved when nobody has marked them.
  claim if succeeds and change is not :mark(_, true) {
    every point: Point {
      if lands(result.root, point, true) { lands(@root, point, true) }
    }
  }

  claim if succeeds and change is :split_first_on(_, _) {
    every point: Point { reorder.keeps(@root, result.root, point) }
  }

  path = path_for(change, @root) else fail Refusal.no_such_case
  (case, above) = paths.follow(@root, path)
  first_id = (@root.ids().max() else 0) + 1
  var root = copy @root
  paths.put(edit root, path, changes.made(change, case, above, @root, first_id))

  // What `made` claims of the one case holds for the whole outline.
  prove every point: Point {
    (if change is not :mark(_, true) and lands(root, point, true) { lands(@root, point, true) })
      and if change is :split_first_on(_, _) { reorder.keeps(@root, root, point) }
  } by {
    paths.carries_up(@root, root, path, point)
  }

  checked(if change is :restate(text) { text } else { @statement }, root)
}

spec fn is_made_at(path: List<Size>, change: Change, before: Case, after: Case) -> Bool {
  paths.leads(before, path)
    and paths.differ_only_at(before, after, path)
    and changes.is_made(
      change,
      case_at(before, path),
      paths.inherited(before, path),
      case_at(after, path),
    )
}

// The way to the case that the change is made in.
fn path_for(change: Change, root: Case) -> List<Size>? {
  claim if result is some(path) {
    paths.leads(root, path) and changes.is_meant_for(change, case_at(root, path))
  }

  match change {
    :restate(_) => []
    :write(id, _) | :mark(id, _) | :recondition(id, _) | :add(id, _) | :split_first_on(id, _) =>
      paths.find(root, id)
    :remove(id) | :move(id, _) | :mirror(id, _) => paths.find_parent(root, id)
  }
}

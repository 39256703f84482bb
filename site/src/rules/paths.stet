// Reaches into an outline by a path, which has the position of a case at each level on the way
// down.
import ./cases { Case, lands, slips }
import ./conditions { Condition, Point, admits }

pub spec fn leads(root: Case, path: [Size]) -> Bool {
  path.is_empty() or (path[0] < root.cases.size and leads(root.cases[path[0]], path[1..]))
}

pub spec fn case_at(root: Case, path: [Size]) -> Case {
  if path.is_empty() or path[0] >= root.cases.size { return root }
  case_at(root.cases[path[0]], path[1..])
}

// The conditions of all the cases that the path goes through, from the top down.
pub spec fn inherited(root: Case, path: [Size]) -> [Condition] {
  claim result.size <= path.size

  if path.is_empty() or path[0] >= root.cases.size { return [] }
  [root.condition] + inherited(root.cases[path[0]], path[1..])
}

// The outlines are the same everywhere but in the case that the path leads to.
pub spec fn differ_only_at(before: Case, after: Case, path: [Size]) -> Bool {
  if path.is_empty() { return true }
  after.id == before.id
    and after.condition == before.condition
    and after.reasoning == before.reasoning
    and after.is_marked == before.is_marked
    and path[0] < before.cases.size == after.cases.size
    and (every at in 0..before.cases.size { at == path[0] or after.cases[at] == before.cases[at] })
    and differ_only_at(before.cases[path[0]], after.cases[path[0]], path[1..])
}

pub spec fn has_id(root: Case, id: Int) -> Bool {
  root.id == id or any child in root.cases { has_id(child, id) }
}

pub fn find(root: Case, id: Int) -> List<Size>? {
  claim (result is none) == not has_id(root, id)
  claim if result is some(path) { leads(root, path) and case_at(root, path).id == id }

  if root.id == id { return [] }
  for at, child in root.cases {
    if find(child, id) is some(rest) { return [at] + rest }
  }

  none
}

pub fn find_parent(root: Case, id: Int) -> List<Size>? {
  claim (result is none) == not any child in root.cases { has_id(child, id) }
  claim if result is some(path) {
    leads(root, path) and any child in case_at(root, path).cases { child.id == id }
  }

  for at, child in root.cases {
    if child.id == id { return [] }
    if find_parent(child, id) is some(rest) { return [at] + rest }
  }

  none
}

// The case that the path leads to, and the conditions that it inherits.
pub fn follow(root: Case, path: [Size]) -> (Case, List<Condition>) {
  proved require leads(root, path)
  claim result.0 == case_at(root, path) and result.1 == inherited(root, path)

  [at, ..] = path else return (root, [])
  (case, above) = follow(root.cases[at], path[1..])
  (case, [root.condition] + above)
}

pub fn put(edit root: Case, path: [Size], take case: Case) {
  proved require leads(root, path)
  claim case_at(root, path) == old case and differ_only_at(old root, root, path)

  if path is [at, ..] { put(edit root.cases[at], path[1..], case) } else { root = case }
}

// If a change to one case brings some integers to a mark, or to a gap, anywhere in the outline, it
// does so within that case, and they satisfy all that it inherits.
pub proof fn carries_up(before: Case, after: Case, path: [Size], point: Point) {
  require differ_only_at(before, after, path)

  spec was = case_at(before, path)
  spec now = case_at(after, path)
  spec is_admitted = admits(inherited(before, path), point)
  claim every is_marked: Bool {
    if lands(after, point, is_marked) and not lands(before, point, is_marked) {
      is_admitted and lands(now, point, is_marked) and not lands(was, point, is_marked)
    }
  }

  claim every is_marked: Bool {
    if lands(before, point, is_marked) and not lands(after, point, is_marked) {
      is_admitted and lands(was, point, is_marked) and not lands(now, point, is_marked)
    }
  }

  claim if slips(after, point) and not slips(before, point) {
    is_admitted
      and (now.condition != was.condition or (slips(now, point) and not slips(was, point)))
  }

  if not path.is_empty() {
    carries_up(before.cases[path[0]], after.cases[path[0]], path[1..], point)
  }
}

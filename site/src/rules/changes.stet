// The changes that an author can make, and what each does to the one case that it's made in.
import ./budgets { TooHard }
import ./cases { Case, are_alike, lands, share_reasoning }
import ./conditions { Condition, Point, admits }
import ./marks
import ./mirrors
import ./reorder
import ./routes { Route, follows }
import ./swaps { Swap }

pub type Change =
  | restate(Text)
  | write(id: Int, reasoning: Text)
  | mark(id: Int, is_marked: Bool)
  | recondition(id: Int, condition: Condition)
  | add(parent: Int, conditions: List<Condition>)
  | remove(id: Int)
  | move(id: Int, to: Size)
  | mirror(id: Int, swap: Swap)
  | split_first_on(parent: Int, variable: Char)

pub table Refusal | message: Str {
  no_such_case    | "That case is no longer there."
  too_large       | "An outline can have up to 300 cases, nested up to 8 deep."
  cannot_reorder  | "These cases can’t be reordered without changing what they cover."
  too_hard        | "These cases are too intricate to reorder."
}

// The change is meant for the case `was`, and turns it into `now`. `above` has the conditions that
// the case inherits. A case is removed, moved or mirrored in its parent.
pub spec fn is_made(change: Change, was: Case, above: [Condition], now: Case) -> Bool {
  match change {
    :restate(_) => now == was
    :write(id, reasoning) => was.id == id and now == Case { ..was, reasoning }
    :mark(id, is_marked) => was.id == id and now == Case { ..was, is_marked }
    :recondition(id, condition) =>
      was.id == id and now == marks.with_condition(was, above, condition)
    :add(id, added) => was.id == id
      and now == Case { ..was, is_marked: false, cases: now.cases }
      and now.cases.size == was.cases.size + added.size
      and now.cases[..was.cases.size] == was.cases
      and every at, case in now.cases[was.cases.size..] {
        case == Case { id: case.id, condition: added[at] }
      }
    :remove(id) => now == Case { ..was, is_marked: false, cases: now.cases }
      and any at, case in was.cases { case.id == id and now.cases == without(was.cases, at) }
    :move(id, to) => now == Case { ..was, cases: now.cases }
      and now.cases.size == was.cases.size
      and any at, case in was.cases {
        landed = min(to, was.cases.size - 1)
        case.id == id
          and now.cases[landed] == case
          and without(now.cases, landed) == without(was.cases, at)
      }
    :mirror(id, swap) => now == Case { ..was, cases: now.cases }
      and now.cases.size == was.cases.size + 1
      and any at, case in was.cases {
        case.id == id
          and without(now.cases, at + 1) == was.cases
          and mirrors.is_mirror(case, now.cases[at + 1], swap)
          and now.cases[at + 1].reasoning.ends_with(case.reasoning)
      }
    :split_first_on(id, variable) => was.id == id
      and now.id == id
      and reorder.split_first_on(was, above, variable) returns some(reordered)
      and are_alike(now, reordered)
      and share_reasoning(now, reordered)
      and every point: Point {
        if admits(above, point) { reorder.keeps_reasoning(was, now, point) }
      }
  }
}

spec fn without(siblings: [Case], at: Int) -> [Case] {
  require 0 <= at < siblings.size

  siblings[..at] + siblings[at + 1..]
}

// `root` is the whole outline. New cases are given ids from `first_id` up.
pub fn made(change: Change, was: Case, above: [Condition], root: Case, first_id: Int) -> Case
    fails Refusal {
  proved require is_meant_for(change, was)
  claim if succeeds { is_made(change, was, above, result) }
  claim if fails { change is :split_first_on(_, _) }
  claim if succeeds and change is not :mark(_, true) {
    every point: Point {
      if admits(above, point) and lands(result, point, true) {
        lands(was, point, true) or (change is :mirror(_, _) and lands(root, point, true))
      }
    }
  }

  claim if succeeds and change is :split_first_on(_, _) {
    every point: Point {
      if admits(above, point) { reorder.keeps(was, result, point) }
    }
  }

  match change {
    :restate(_) => was
    :write(_, reasoning) => Case { ..was, reasoning }
    :mark(_, is_marked) => Case { ..was, is_marked }
    :recondition(_, condition) => marks.with_condition(was, above, condition)
    :add(_, added) => with_cases(was, added, first_id)
    :remove(id) => without_case(was, position(was, id))
    :move(id, to) => with_case_moved(was, position(was, id), to)
    :mirror(id, swap) => {
      at = position(was, id)
      image = mirrors.mirror(was.cases[at], swap, above + [was.condition], root, first_id)
      with_case_inserted(was, at + 1, image)
    }
    :split_first_on(_, variable) => reordered(was, above, variable, first_id)
  }
}

pub spec fn is_meant_for(change: Change, case: Case) -> Bool {
  match change {
    :restate(_) => true
    :write(id, _) | :mark(id, _) | :recondition(id, _) | :add(id, _) | :split_first_on(id, _) =>
      case.id == id
    :remove(id) | :move(id, _) | :mirror(id, _) => any child in case.cases { child.id == id }
  }
}

fn position(parent: Case, id: Int) -> Size {
  parent.cases.find_where(child => child.id == id) else panic("the change is meant for this parent")
}

// The parent's own mark goes, so that it doesn't come back unnoticed if these cases are removed.
fn with_cases(take parent: Case, added: [Condition], first_id: Int) -> Case {
  parent.is_marked = false
  for at, condition in added { parent.cases.push(Case { id: first_id + at, condition }) }
  parent
}

// A parent that came in a link may have a mark that can't be seen, and that would count once its
// last case had gone.
fn without_case(take parent: Case, at: Size) -> Case {
  parent.is_marked = false
  _ = parent.cases.remove(at)
  parent
}

fn with_case_moved(take parent: Case, from: Size, to: Size) -> Case {
  case = parent.cases.remove(from)
  parent.cases.insert(min(to, parent.cases.size), case)
  parent
}

fn with_case_inserted(take parent: Case, at: Size, take case: Case) -> Case {
  parent.cases.insert(at, case)
  parent
}

fn reordered(parent: Case, above: [Condition], variable: Char, first_id: Int) -> Case
    fails Refusal {
  claim if succeeds {
    every point: Point {
      if admits(above, point) {
        reorder.keeps(parent, result, point) and reorder.keeps_reasoning(parent, result, point)
      }
    }
  }

  found = reorder.split_first_on(parent, above, variable) catch TooHard {} { fail Refusal.too_hard }

  var case = found else fail Refusal.cannot_reorder
  var next_id = first_id
  spec unnumbered = case
  case.renumber_below(edit next_id)
  prove every point: Point {
    if admits(above, point) { reorder.keeps(parent, case, point) }
  } by {
    cases.alike_treat_alike(case, unnumbered, point)
  }

  prove every point: Point {
    every route: Route {
      follows(case, point, "", route) == follows(unnumbered, point, "", route)
    }
  } by {
    routes.alike_follow_alike(case, unnumbered, point, "", route)
  }

  case
}

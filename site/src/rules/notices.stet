// What the page says, beside its offer of an Undo, about a change that takes something away.
import ./cases { Case, slips }
import ./changes { Change }
import ./conditions { Condition, Point }
import ./marks
import ./paths
import ./reports { admits }

pub type Notice =
  | removed
  | reordered(variable: Char)
  | gained(marks_lost: Int)
  | may_have_gained(marks_lost: Int)

pub fn Notice.text(self) -> Text {
  match self {
    :removed => "The case was removed."
    :reordered(variable) =>
      "Now {variable} comes first. Check that your reasoning still reads well."
    :gained(marks_lost) =>
      "{marks_lost.with_noun("case", "cases")} gained integers, and will need marking again."
    :may_have_gained(marks_lost) => "The page couldn’t tell whether integers were gained, so {marks_lost.with_noun("case", "cases")} will need marking again."
  }
}

// `before` and `after` are whole outlines.
pub fn of(change: Change, before: Case, after: Case) -> Notice? {
  match change {
    :remove(_) => :removed
    :split_first_on(id, variable) => {
      (was, above) = paths.follow(before, try paths.find(before, id))
      about_gaps(was, above, try after.find(id), variable)
    }
    :recondition(id, _) => {
      (was, above) = paths.follow(before, try paths.find(before, id))
      about_marks(was, above, try after.find(id))
    }
    else => none
  }
}

spec fn is_closed(was: Case, above: [Condition], now: Case, point: Point) -> Bool {
  admits(above, point) and slips(was, point) and not slips(now, point)
}

fn about_gaps(was: Case, above: [Condition], now: Case, variable: Char) -> Notice {
  // No gap closes without a word.
  claim if result is :reordered(_) {
    every point: Point { not is_closed(was, above, now, point) }
  }

  :reordered(variable)
}

fn about_marks(was: Case, above: [Condition], now: Case) -> Notice? {
  claim if result is some(:gained(_)) { marks.were_outgrown(was, now, above, was.condition) }

  marks_lost = mark_count(was) - mark_count(now)
  if marks_lost <= 0 { return none }
  if marks.is_surely_outgrown(was, above, now) {
    :gained(marks_lost)
  } else {
    :may_have_gained(marks_lost)
  }
}

fn mark_count(root: Case) -> Int { root.flattened().count(case => case.is_marked) }

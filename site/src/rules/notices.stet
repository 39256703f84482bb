// What the page says, beside its offer of an Undo, about a change that takes something away.
import ./cases { Case }
import ./changes { Change }
import ./conditions { Condition }
import ./marks
import ./paths

pub type Notice =
  | removed
  | reordered(variable: Char)
  | gained(marks_lost: Int)
  | may_have_gained(marks_lost: Int)

pub fn Notice.text(self) -> Text {
  match self {
    :removed => "The case was removed."
    :reordered(variable) =>
      "Now {variable} comes first. Check that your reasoning still reads well."
    :gained(marks_lost) =>
      "{marks_lost.with_noun("case", "cases")} gained integers, and will need marking again."
    :may_have_gained(marks_lost) => "The page couldn’t tell whether integers were gained, so {marks_lost.with_noun("case", "cases")} will need marking again."
  }
}

// `before` and `after` are whole outlines.
pub fn of(change: Change, before: Case, after: Case) -> Notice? {
  match change {
    :remove(_) => :removed
    :split_first_on(_, variable) => :reordered(variable)
    :recondition(id, _) => {
      (was, above) = paths.follow(before, try paths.find(before, id))
      about_marks(was, above, try after.find(id))
    }
    else => none
  }
}

fn about_marks(was: Case, above: [Condition], now: Case) -> Notice? {
  claim if result is some(:gained(_)) { marks.were_outgrown(was, now, above, was.condition) }

  marks_lost = mark_count(was) - mark_count(now)
  if marks_lost <= 0 { return none }
  if marks.is_surely_outgrown(was, above, now) {
    :gained(marks_lost)
  } else {
    :may_have_gained(marks_lost)
  }
}

fn mark_count(root: Case) -> Int { root.flattened().count(case => case.is_marked) }

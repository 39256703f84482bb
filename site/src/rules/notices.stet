// What the page says, beside its offer of an Undo, about a change that takes something away.
import ./budgets { TooHard }
import ./cases { Case, lands, slips }
import ./changes { Change }
import ./conditions { Condition, Point, admits }
import ./marks
import ./notation
import ./paths
import ./regions { Region }
import ./reorder

pub type Notice =
  | removed
  | reordered(variable: Char, Closing)
  | gained(marks_lost: Int)
  | may_have_gained(marks_lost: Int)
  | not_copied(marks_lost: Int)

// What a reordering did to the gaps.
pub type Closing = none_closed | closed(example: Point) | unknown

pub fn Notice.text(self, variables: [Char]) -> Text {
  match self {
    :removed => "The case was removed."
    :reordered(variable, closing) => {
      news = match closing {
        :none_closed => ""
        :closed(point) => " A gap was closed: it had {notation.point(point, variables)}, which another case already covered."
        :unknown => " The page couldn’t tell whether that closed a gap."
      }

      "Now {variable} comes first.{news} Check that your reasoning still reads well."
    }
    :gained(marks_lost) =>
      "{marks_lost.with_noun("case", "cases")} gained integers, and will need marking again."
    :may_have_gained(marks_lost) => "The page couldn’t tell whether integers were gained, so {marks_lost.with_noun("case", "cases")} will need marking again."
    :not_copied(marks_lost) => "{marks_lost.with_noun("mark wasn’t", "marks weren’t")} copied. Only you can mark new integers as proved."
  }
}

// `before` and `after` are whole outlines.
pub fn of(change: Change, before: Case, after: Case) -> Notice? {
  match change {
    :remove(_) => :removed
    :split_first_on(id, variable) => {
      (was, above) = paths.follow(before, try paths.find(before, id))
      :reordered(variable, closing_of(was, above, try after.find(id)))
    }
    :recondition(id, _) => {
      (was, above) = paths.follow(before, try paths.find(before, id))
      about_marks(was, above, try after.find(id))
    }
    :mirror(id, _) => {
      marks_lost = mark_count(before) + mark_count(try before.find(id)) - mark_count(after)
      if marks_lost > 0 { :not_copied(marks_lost) } else { none }
    }
    else => none
  }
}

spec fn is_closed(was: Case, above: [Condition], now: Case, point: Point) -> Bool {
  admits(above, point) and slips(was, point) and not slips(now, point)
}

fn closing_of(was: Case, above: [Condition], now: Case) -> Closing {
  // No gap closes without a word.
  claim if result == :none_closed {
    every point: Point {
      if reorder.keeps(was, now, point) { not is_closed(was, above, now, point) }
    }
  }

  // The integers that are named were in a gap, and another case already had them.
  claim if result is :closed(point) {
    is_closed(was, above, now, point)
      and if reorder.keeps(was, now, point) { lands(was, point, true) or lands(was, point, false) }
  }

  var budget = budgets.unlimited()
  closed = {
    inherited = regions.admitted(above, edit budget)
    gaps = reorder.slipping(was, inherited)

    // Only integers that another case has can leave a gap, and there are seldom many of those.
    shared = landing(was, gaps) catch TooHard {} { gaps }
    shared.example_outside(reorder.slipping(now, inherited), edit budget)
  } catch TooHard {} {
    return :unknown
  }

  prove every point: Point {
    now.condition.holds(point)
      == (lands(now, point, true) or lands(now, point, false) or slips(now, point))
  } by {
    cases.lands_or_slips(now, point)
  }

  if closed is some(point) { :closed(point) } else { :none_closed }
}

// The inherited points that end up in a case that isn't split.
fn landing(case: Case, inherited: Region) -> Region {
  claim if succeeds {
    every point: Point {
      result.has(point)
        == (inherited.has(point) and (lands(case, point, true) or lands(case, point, false)))
    }
  }

  var budget = budgets.unlimited()
  allowed = inherited.within(case.condition, edit budget)
  if case.cases.is_empty() { return allowed }
  var found = regions.nothing()
  for at, child in case.cases {
    invariant every point: Point {
      found.has(point)
        == (allowed.has(point) and any done in case.cases[..at] {
          lands(done, point, true) or lands(done, point, false)
        })
    }

    found.add_all(landing(child, allowed), edit budget)
  }

  found
}

fn about_marks(was: Case, above: [Condition], now: Case) -> Notice? {
  claim if result is some(:gained(_)) { marks.were_outgrown(was, now, above, was.condition) }

  marks_lost = mark_count(was) - mark_count(now)
  if marks_lost <= 0 { return none }
  if marks.is_surely_outgrown(was, above, now) {
    :gained(marks_lost)
  } else {
    :may_have_gained(marks_lost)
  }
}

fn mark_count(root: Case) -> Int { root.flattened().count(case => case.is_marked) }

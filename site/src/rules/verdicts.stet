// The verdict on a whole proof, which answers the page's own question.
import ./cases { Case, lands, slips }
import ./conditions { Condition, Point, admits }
import ./reports { Report, Status }
import ./review { is_report_on }

pub table Verdict | headline: Str               | detail: Str {
  vacuous         | "Nothing to prove"          | "No integers satisfy the theorem’s assumption."
  unsplit         | "No cases yet"              | "Split the proof, and the page will look for integers that you’ve missed."
  missed          | "Not yet"                   | "Some integers slip between your cases."
  undecided       | "Can’t tell"                | "Some conditions are too intricate for the page to check."
  covered         | "Covered, but not finished" | "No integers are missed. Mark each case once you’ve proved it."
  complete        | "Yes, all covered"          | "No integers are missed, and you’ve marked every possible case as proved."
}

// What each verdict tells a student about their outline. Apart from "Can't tell", just one of them
// is true of any outline.
pub spec fn is_true_of(verdict: Verdict, root: Case) -> Bool {
  is_possible = any point: Point { root.condition.holds(point) }
  has_gap = any point: Point { slips(root, point) }
  has_unmarked = any point: Point { lands(root, point, false) }
  is_proved = every point: Point { not root.condition.holds(point) or lands(root, point, true) }
  is_split = not root.cases.is_empty()

  match verdict {
    :vacuous => not is_possible
    :unsplit => is_possible and not is_split
    :missed => is_possible and is_split and has_gap
    :covered => is_possible and is_split and not has_gap and has_unmarked
    :complete => is_possible and is_split and not has_gap and not has_unmarked and is_proved
    :undecided => true
  }
}

pub fn verdict_for(report: Report) -> Verdict {
  claim every root: Case {
    if is_report_on(report, root) and report.assumptions == [root.condition] {
      is_true_of(result, root)
    }
  } by {
    explains(report, root, [])
  }

  claim if result == :undecided { shows(report, :undecided) }

  match report.status {
    :impossible => :vacuous
    :unproved | :marked => :unsplit
    :complete => :complete
    _ if shows(report, :has_gap) => :missed
    _ if shows(report, :undecided) => :undecided
    else => :covered
  }
}

// This case has the status, or one below it does.
fn shows(report: Report, status: Status) -> Bool {
  report.status == status or report.cases.any(child => shows(child, status))
}

// This follows the page's own steps, from the proof as it's saved to the verdict that's drawn.
pub proof fn verdict_is_true(root: Case) {
  claim is_true_of(verdict_for(review.review(root.without_reasoning())), root)

  review.reports_on_alike(review.review(root.without_reasoning()), root.without_reasoning(), root)
}

// What a report on one case says about the integers that it inherits.
spec fn is_explained(report: Report, case: Case, above: [Condition]) -> Bool {
  has_gap = any point: Point { admits(above, point) and slips(case, point) }
  has_unmarked = any point: Point { admits(above, point) and lands(case, point, false) }

  is_proved = every point: Point {
    not admits(report.assumptions, point) or lands(case, point, true)
  }

  (if shows(report, :has_gap) { has_gap })
    and (if report.status.is_settled() { is_proved and not has_gap and not has_unmarked })
    and if not shows(report, :has_gap) and not shows(report, :undecided) {
      not has_gap and has_unmarked == not report.status.is_settled()
    }
}

proof fn explains(report: Report, case: Case, above: [Condition]) {
  require is_report_on(report, case), report.assumptions == above + [case.condition]
  claim is_explained(report, case, above)

  prove every at in 0..case.cases.size {
    is_explained(report.cases[at], case.cases[at], report.assumptions)
  } by {
    explains(report.cases[at], case.cases[at], report.assumptions)
  }
}

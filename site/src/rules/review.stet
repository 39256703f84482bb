// Judges a whole outline, from the top down.
import ./budgets
import ./cases { Case, lands }
import ./conditions { Condition, Point, admits }
import ./regions { Region }
import ./reports { Report, describes }

// The report has the outline's own cases, conditions and marks, in the same order.
pub spec fn is_report_on(report: Report, case: Case) -> Bool {
  report.id == case.id
    and report.condition == case.condition
    and report.is_marked == case.is_marked
    and report.cases.size == case.cases.size
    and every at in 0..case.cases.size { is_report_on(report.cases[at], case.cases[at]) }
}

// A report on an outline without its reasoning is a report on the outline itself.
pub proof fn reports_on_alike(report: Report, skeleton: Case, case: Case) {
  require is_report_on(report, skeleton),
    cases.are_alike(skeleton, case),
    cases.share_ids(skeleton, case)
  claim is_report_on(report, case)

  prove every at in 0..case.cases.size { is_report_on(report.cases[at], case.cases[at]) } by {
    reports_on_alike(report.cases[at], skeleton.cases[at], case.cases[at])
  }
}

pub fn review(root: Case) -> Report {
  claim is_report_on(result, root) and result.assumptions == [root.condition]

  // The harm to rule out is that a student is told they're done while some integers have no proof.
  claim if result.status.is_settled() {
    every point: Point { not root.condition.holds(point) or lands(root, point, true) }
  }

  review_case(root, [], regions.everything(), root.variables())
}

// `inherited` is the region that `above` describes, or none if that was too hard to work out.
// `variables` are those of the whole proof.
fn review_case(case: Case, above: [Condition], inherited: Region?, variables: [Char]) -> Report {
  proved require describes(inherited, above)
  claim is_report_on(result, case) and result.assumptions == above + [case.condition]
  claim if result.status.is_settled() {
    every point: Point {
      not admits(result.assumptions, point) or lands(case, point, true)
    }
  }

  assumptions = above + [case.condition]
  var budget = budgets.unlimited()
  allowed = regions.try_within(inherited, case.condition, edit budget)
  var children = List<Report>()
  for at, child in case.cases {
    invariant children.size == at
    invariant every done in 0..at {
      is_report_on(children[done], case.cases[done])
        and children[done].assumptions == assumptions + [case.cases[done].condition]
        and if children[done].status.is_settled() {
          every point: Point {
            not admits(children[done].assumptions, point) or lands(case.cases[done], point, true)
          }
        }
    }

    children.push(review_case(child, assumptions, allowed, variables))
  }

  reports.judge(case, assumptions, allowed, children, variables)
}

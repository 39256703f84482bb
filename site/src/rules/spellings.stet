// How a condition is written makes no difference to what the page says.
import ./cases { Case, lands, slips }
import ./conditions { Point, admits }
import ./reports { Report }
import ./review
import ./verdicts { Verdict, is_true_of }

// The outlines have the same marks in the same places, and conditions that the same integers
// satisfy, as a < b, b > a and a + 1 ≤ b are.
spec fn mean_the_same(one: Case, other: Case) -> Bool {
  (every point: Point { one.condition.holds(point) == other.condition.holds(point) })
    and one.is_marked == other.is_marked
    and one.cases.size == other.cases.size
    and every at in 0..one.cases.size { mean_the_same(one.cases[at], other.cases[at]) }
}

proof fn treat_alike(one: Case, other: Case, point: Point) {
  require mean_the_same(one, other)
  claim lands(one, point, true) == lands(other, point, true)
  claim lands(one, point, false) == lands(other, point, false)
  claim slips(one, point) == slips(other, point)

  prove every at in 0..one.cases.size {
    lands(one.cases[at], point, true) == lands(other.cases[at], point, true)
      and lands(one.cases[at], point, false) == lands(other.cases[at], point, false)
      and slips(one.cases[at], point) == slips(other.cases[at], point)
      and one.cases[at].condition.holds(point) == other.cases[at].condition.holds(point)
  } by {
    treat_alike(one.cases[at], other.cases[at], point)
  }
}

// By verdicts.verdict_is_true, this holds of the verdicts that the page gives.
pub proof fn have_one_verdict(one: Case, other: Case, first: Verdict, second: Verdict) {
  require mean_the_same(one, other), is_true_of(first, one), is_true_of(second, other)
  claim first == second or first == :undecided or second == :undecided

  prove every point: Point {
    lands(one, point, true) == lands(other, point, true)
      and lands(one, point, false) == lands(other, point, false)
      and slips(one, point) == slips(other, point)
  } by {
    treat_alike(one, other, point)
  }
}

spec fn is_decided(report: Report) -> Bool {
  report.status != :undecided and every child in report.cases { is_decided(child) }
}

// A case has the same status in each outline, unless it or one below it is undecided.
pub proof fn have_one_status(one: Case, other: Case, first: Report, second: Report) {
  require mean_the_same(one, other),
    review.is_report_on(first, one),
    review.is_report_on(second, other)
  require every point: Point {
    admits(first.assumptions, point) == admits(second.assumptions, point)
  }

  require is_decided(first), is_decided(second)
  claim first.status == second.status

  prove every at in 0..one.cases.size { first.cases[at].status == second.cases[at].status } by {
    have_one_status(one.cases[at], other.cases[at], first.cases[at], second.cases[at])
  }
}

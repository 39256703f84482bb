// No claim says how long a call takes, and the page is frozen until it returns. So these give the
// rules long outlines, of the kinds that a student might write out.
import ./budgets { TooHard }
import ./cases { Case }
import ./changes { Refusal }
import ./conditions { Condition, Point }
import ./drafts
import ./notices
import ./parser { parse }
import ./proofs { Proof }
import ./reorder
import ./review
import ./samples
import ./swaps { Swap }

type Listing = values | ranges | remainders | pairs | squares

fn Listing.condition(self, at: Int, spacing: Int) -> Condition {
  number = at * spacing
  parse(match self {
    :values => "a = {number}"
    :ranges => "{2 * number} <= a < {2 * number + 2}"
    :remainders => "a mod 750 = {number}"
    :pairs => "a = {number} and b = {at}"
    :squares => "a mod 50 = {number % 50} and b = {number / 50}"
  })
}

fn listed(listing: Listing, spacing: Int) -> Case {
  cases = List.filled_by(200, at => Case { condition: listing.condition(at, spacing) })
  Case { condition: parse("a >= 0"), cases }
}

test "a long list of cases is judged, drafted and reordered in time" {
  set_time_limit(120s)
  (listing, spacing) = (each(Listing.all), each(1, 3))
  proof = Proof("", listed(listing, spacing))
  expect review.review(proof.root).status == :has_gap
  reordered = reorder.split_first_on(proof.root, [], 'a') else panic("it was refused")
  expect notices.of(:split_first_on(0, 'a'), proof.root, reordered)
    is some(:reordered('a', :none_closed))

  // These leave a gap beside each of their 200 cases.
  branches = proof.root.cases.map(case => case.condition)
  if listing == :pairs or (listing == :ranges and spacing == 3) {
    expect drafts.remaining_case([proof.root.condition], branches) fails TooHard {}
    return
  }

  draft = drafts.remaining_case([proof.root.condition], branches) else panic("there's a gap")
  for a in 0..1600 {
    point = Point {}.moved('a', a).moved('b', a % 3)
    expect draft.holds(point) == not branches.any(branch => branch.holds(point))
  }
}

test "a gap or a trim that doubles with each alternative is drafted or given up on in time" {
  set_time_limit(30s)
  count = each(5, 6, 9, 13)
  branches = samples.positive_pairs(count).cases.map(case => case.condition)
  all = Condition { clauses: branches.flat_map(branch => branch.clauses) }
  draft = drafts.remaining_case([], branches) catch TooHard {} { none }
  trim = drafts.trimmed([], conditions.always(), all) catch TooHard {} { none }
  expect draft?.clauses.size == if count == 5 { some(32) } else { none }
  expect trim == draft
}

test "a draft comes in time however many variables have just a few values" {
  set_time_limit(120s)
  digits = "abcdefghijklmnop".chars.list().map(variable => parse("0 <= {variable} <= 2"))
  expect drafts.remaining_case(digits, [parse("a = 0")]) == parse("a != 0")
}

test "a reordering that would tell thousands of values apart is refused in time" {
  set_time_limit(120s)
  var root = Case { condition: conditions.always() }
  for divisor in [2, 3, 5, 7, 11, 13] {
    for remainder in 0..divisor {
      root.cases.push(Case { condition: parse("a mod {divisor} = {remainder} and b = {divisor}") })
    }
  }

  expect Proof("", root).after(:split_first_on(0, 'a')) fails Refusal.too_hard
}

test "every ordering of five variables is judged and drafted in time" {
  set_time_limit(60s)
  expect review.review(samples.orderings("abcde", "≤")).status == :complete
  strict = samples.orderings("abcde", "<")
  expect review.review(strict).status == :has_gap
  expect drafts.remaining_case([], strict.cases.map(case => case.condition))?.clauses.size == 10
}

test "a long list of differences, or of three variables' remainders, is judged in time" {
  set_time_limit(120s)
  differences = List.filled_by(200, at => "\n  a - b = {at}").join("")
  listing = samples.outline("1000000000 <= b <= a{differences}")
  expect review.review(listing).status == :has_gap
  expect drafts.remaining_case([listing.condition], listing.cases.map(case => case.condition))
    == parse("a > b + 199")

  remainders =
    List.filled_by(144, at => "\n  a - b = {at / 12} (mod 12) and b + c = {at} (mod 12) ✓")
  expect review.review(samples.outline("a < b < c{remainders.join("")}")).status == :complete
  expect review.review(samples.outline("a < b < c{remainders[1..].join("")}")).status == :has_gap
}

test "a long list of marked cases is mirrored in time, and keeps the marks that were proved" {
  set_time_limit(120s)
  (listing, spacing) = (each(Listing.all), each(1, 3))
  cases = listed(listing, spacing).cases[..149].map(case => Case { ..case, is_marked: true })
  root = Case {
    condition: conditions.always(),
    cases: [Case { condition: parse("a >= 0"), cases }],
  }

  image = Proof("", root).after(:mirror(1, Swap { one: 'a', other: 'b' })).root.cases[1]
  expect image.cases.count(case => case.is_marked) == match (listing, spacing) {
    (:pairs, 1) => 149
    (:pairs, _) => 1
    else => 0
  }
}

// The views choose what to pass to the rules, so these read the page back where cases are nested.
import test_tabs { BrowserTab, css, role }
import ./helpers { drafts, missed, open_outline, verdict }
import ./rules/cases { Case }
import ./rules/conditions { Condition, Point }
import ./rules/parser
import ./rules/proofs { Proof }
import ./rules/samples { CaseSketch, Sketch, outline }

with test_tabs

test "drafts, trims and clashes use all that a case inherits" {
  tab = open_outline(outline("""
    n > 0
      n odd
        n < 99
          n mod 4 = 1
          n < 6
          n < 0
    """))

  expect tab.texts(css(".given")).last() == "given n > 0; n is odd; n < 99"
  expect drafts(tab).first() == "n ≥ 6 and n ≡ 3 (mod 4)"
  expect tab.texts(css(".impossible"))
    == ["No integers satisfy all of these: n > 0; n < 0. There’s nothing to prove here."]
  expect tab.count(css(".covered")) == 0
  tab.click("Trim case 1.1.2 away from case 1.1.1")
  expect helpers.conditions(tab)[3] == "n = 3"
}

test "a case as deep as any can be is drawn, and its gap is counted" {
  chain = List.filled_by(8, at => "\n{"  ".repeat(at + 1)}n > {at / 7}").join("")
  tab = open_outline(outline("n > 0{chain}"))
  expect tab.texts(css(".missed strong")) == ["Missed in case 1.1.1.1.1.1.1:"]
  expect verdict(tab) == ["Not yet.", "1 gap", "1 case to prove", "0 marked proved"]

  tab.click("Split case 1.1.1.1.1.1.1.1")
  tab.click("Split n by parity")
  expect tab.is_visible("An outline can have up to 300 cases, nested up to 8 deep.")
  expect helpers.conditions(tab).size == 8
}

test "a gap's integers include those that only the theorem's assumption mentions" {
  tab = open_outline(outline("m > 4\n  n != 0"))
  expect missed(tab).first() == "m = 5, n = 0"
}

fn read_point(text: Str) -> Point {
  var point = Point {}
  for fact in parser.parse(text.replace(",", " and")).facts() {
    :compare(:equal, value) = fact.rule else panic("that isn't a point")
    point = point.moved(fact.term.first(), value)
  }

  point
}

// Judges what's drawn for each parent by trying every point. `above` is what the case inherits.
fn expect_true_findings(tab: BrowserTab, case: Case, above: [Condition]) {
  assumptions = above + [case.condition]
  in_gap = samples.points().filter(point => is_missed(assumptions, case, point))
  shown = tab.texts(css("#gap-{case.id} .missed .math")).map(text => read_point(text))
  expect shown.is_empty() == in_gap.is_empty()
  expect shown.all(point => is_missed(assumptions, case, point))

  for text in tab.texts(css("#gap-{case.id} .draft b")) {
    draft = parser.parse(text)
    expect samples.points().filter(point => (assumptions + [draft]).all(it => it.holds(point)))
      == in_gap
  }

  for child in case.cases { expect_true_findings(tab, child, assumptions) }
}

fn is_missed(assumptions: [Condition], parent: Case, point: Point) -> Bool {
  not parent.cases.is_empty()
    and assumptions.all(it => it.holds(point))
    and not parent.cases.any(child => child.condition.holds(point))
}

test "the gaps, drafts and verdict that are drawn agree with trying every point" (
  assumption: Sketch?,
  sketches: List<CaseSketch>,
) {
  set_time_limit(120s)
  root = Proof("", samples.generated(assumption, sketches)).root
  tab = open_outline(root)
  expect_true_findings(tab, root, [])

  fates = samples.points().map(point => samples.fate(root, point))
  is_finished = not root.cases.is_empty()
    and fates.any(it => it.is_marked)
    and not fates.any(it => it.is_missed or it.is_unmarked)
  expect (verdict(tab).first() == "Yes, all covered.") == is_finished
  expect tab.is_visible(role(:img, "End of proof")) == is_finished
}

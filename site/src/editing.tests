// Changing a case that's already there: its mark, its condition and its place.
import test_tabs { BrowserTab, css, open_tab }
import ./helpers { conditions, enter, missed, new_proof, notices, open_outline, verdict }
import ./rules/samples { Sketch, outline, undecidable }

with test_tabs

test "a mark can be taken back" {
  tab = open_tab("/")
  tab.click("Mark case 1.2 proved")
  expect not tab.is_checked("Mark case 1.2 proved")
  expect tab.texts(css(".standing")) == ["Has a gap", "In progress", "Has a gap"]
}

test "widening a case takes its mark away, and says so" {
  tab = open_tab("/")
  tab.click("b > 0")
  expect tab.value("Condition of case 2.1") == "b > 0"
  enter(tab, "Condition of case 2.1", "b >= 0")
  expect not tab.is_checked("Mark case 2.1 proved")
  expect tab.is_visible("1 case gained integers, and will need marking again.")
  tab.click("Undo")
  expect tab.is_checked("Mark case 2.1 proved") and conditions(tab)[4] == "b > 0"
}

test "the theorem's assumption can be given and taken away" {
  tab = open_tab("/")
  tab.click("Add an assumption")
  enter(tab, "Assumption", "a != 0 and b nonzero")
  expect tab.texts(css(".hypothesis p")) == ["Let a and b be integers such that a ≠ 0 and b ≠ 0."]
  expect missed(tab) == []
  tab.click("Change the assumption")
  enter(tab, "Assumption", "")
  expect missed(tab).size == 6
}

test "a case can be moved among its siblings, by the keys or by dragging" {
  tab = open_tab("/")
  tab.press_in("Move b ≥ 0", "space")
  tab.press("down")
  tab.press("space")
  expect conditions(tab) == ["a > 0", "b < 0", "b ≥ 0", "a < 0", "b > 0", "b < 0"]
  tab.drag("Move a < 0", "Move a > 0")
  expect conditions(tab) == ["a < 0", "b > 0", "b < 0", "a > 0", "b < 0", "b ≥ 0"]
  expect tab.value("Reasoning for case 1") == "Here |a| = −a."
}

test "a condition that the page wrote can be opened and saved again" {
  tab = new_proof([each("n mod 1000 < 500", "always")])
  written = conditions(tab)
  tab.click(css(".condition"))
  expect [tab.value("Condition of case 1")] == written
  tab.press("enter")
  expect tab.texts(css(".refused")) == [] and conditions(tab) == written
}

test "a draft that has many alternatives can be opened and saved again" {
  ranges = List.filled_by(40, at => "\n  {10 * at} <= n < {10 * at + 9}").join("")
  tab = open_outline(outline("0 <= n < 400{ranges}"))
  tab.click("Add the remaining case to the proof")
  tab.click(css("#condition-41"))
  expect tab.value("Condition of case 41").ends_with("n = 389 or n = 399")
  tab.press("enter")
  expect tab.texts(css(".refused")) == [] and missed(tab) == []
}

const large_divisors = """
  always
    997 | n
      991 | n ✓
      991 ∤ n
    997 ∤ n
  """

test "saving a condition unchanged changes nothing, even where it's undecided" {
  tab = open_outline(
    outline(large_divisors.replace("991 | n", each("991 | n", "991 | n or 2 ∤ m")))
  )
  tab.click(css("#condition-2"))
  tab.press_in("Condition of case 1.1", "enter")
  expect not tab.is_visible("Condition of case 1.1") and tab.is_checked("Mark case 1.1 proved")
  expect notices(tab) == [] and tab.is_disabled("Undo the last change")
}

test "a mark that goes because a change is too intricate isn't blamed on a gain" {
  tab = open_outline(outline(large_divisors))
  tab.click(css("#condition-2"))
  enter(tab, "Condition of case 1.1", "991 | n and n >= 0")
  expect not tab.is_checked("Mark case 1.1 proved")
  expect notices(tab)
    == ["The page couldn’t tell whether integers were gained, so 1 case will need marking again."]
  tab.click("Undo")
  expect tab.is_checked("Mark case 1.1 proved")
}

// The page may write a condition in a form that reads back as another, such as "a is odd" for "2 ∤
// a".
test "any condition that's saved unchanged leaves the proof as it was" (
  sketch: Sketch,
  id: Opened,
) {
  set_time_limit(120s)
  var root = outline("always\n  always\n    {undecidable('a')} ✓\n    always ✓")
  if id == :assumption {
    root.condition = sketch.condition()
  } else {
    root.cases[0].condition = sketch.condition()
  }

  tab = open_outline(root)
  tab.click(css("#condition-{Int(id)}"))
  tab.press("enter")
  expect tab.count(css(".condition-form")) == 0
  expect notices(tab) == [] and tab.is_disabled("Undo the last change")
}

type Opened = assumption | first_case

fn recondition(tab: BrowserTab, condition: Str) {
  tab.click(css("#condition-1"))
  enter(tab, "Condition of case 1", condition)
}

test "a relation keeps its mark when it's reworded, and loses it when it's widened" {
  tab = open_outline(outline("always\n  a < b ✓\n  a ≥ b ✓"))
  recondition(tab, "a + 1 ≤ b")
  expect conditions(tab).first() == "b ≥ a + 1" and notices(tab) == []
  expect verdict(tab) == ["Yes, all covered."]

  recondition(tab, "a ≤ b")
  expect not tab.is_checked("Mark case 1 proved")
  expect notices(tab) == ["1 case gained integers, and will need marking again."]
  expect tab.texts(css(".overlap > span")) == ["Cases 1 and 2 both cover a = 0, b = 0"]
  tab.click("Trim case 2 away from case 1")
  expect conditions(tab) == ["a ≤ b", "a > b"] and tab.is_checked("Mark case 2 proved")
}

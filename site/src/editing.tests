import test_tabs { css, open_tab }
import ./helpers { conditions, enter, missed, new_proof, notices, open_outline }
import ./rules/samples { Sketch, outline, undecidable }

with test_tabs

test "a typed case closes the gap, and its parent is complete once every case is marked" {
  tab = open_tab("/")
  tab.click("Add a case to case 2")
  tab.type("New case", "b=0")
  expect tab.texts(css(".reading")) == ["Reads as b = 0"]
  tab.press("enter")
  expect missed(tab) == ["a = 0, b = 0", "a = 0, b = 1", "a = 0, b = −1"]
  expect tab.is_focused("Add a case to case 2")

  tab.click("Mark case 2.2 proved")
  expect tab.texts(css(".standing")) == ["Has a gap", "Complete", "In progress"]
  tab.click("Mark case 2.3 proved")
  expect tab.texts(css(".standing")) == ["Has a gap", "Complete", "Complete"]
}

test "a mark can be taken back" {
  tab = open_tab("/")
  tab.click("Mark case 1.2 proved")
  expect not tab.is_checked("Mark case 1.2 proved")
  expect tab.texts(css(".standing")) == ["Has a gap", "In progress", "Has a gap"]
}

test "the form stays open, empty and focused while something is missing" {
  tab = open_tab("/")
  tab.click("Split case 2.2")
  enter(tab, "New case", "b < -1")
  expect tab.value("New case") == "" and tab.is_focused("New case")
  expect missed(tab)[0] == "a = −1, b = −1"
  tab.press("escape")
  expect not tab.is_visible("New case")
}

test "a condition that can't be read adds nothing, and stays to be mended" {
  tab = open_tab("/")
  tab.click("Add a case to the proof")
  tab.press("enter")
  enter(tab, "New case", "a < a + 1")
  expect tab.texts(css(".refused"))
    == ["Use a only once in a comparison or a remainder, as in a < b + 1 or a > 0."]
  expect tab.value("New case") == "a < a + 1" and conditions(tab).size == 6
  tab.type("New case", "s = 0")
  expect tab.texts(css(".reading")) == ["Reads as s = 0, which brings in s"]
}

test "a ready-made split shows which of its cases can't happen" {
  tab = open_tab("/")
  tab.click("Split case 1.1")
  tab.click("Split b by sign")
  expect conditions(tab)[1..5] == ["b ≥ 0", "b < 0", "b = 0", "b > 0"]
  expect tab.texts(css(".impossible"))
    == ["No integers satisfy all of these: b ≥ 0; b < 0. There’s nothing to prove here."]
  expect not tab.is_visible("Mark case 1.1.1 proved") and tab.is_visible("Mark case 1.1.2 proved")
}

test "with two or three variables, a ready-made split compares each pair" {
  tab = open_tab("/")
  tab.click("Split case 1.2")
  expect tab.texts(css(".usual button")).last() == "a with b"
  tab.click("Compare a with b")
  expect conditions(tab)[2..6] == ["b < 0", "a < b", "a = b", "a > b"]
  expect tab.count(css(".impossible")) == 2 and tab.is_visible("Mark case 1.2.3 proved")

  tab.click("Add an assumption")
  enter(tab, "Assumption", "c > a")
  tab.click("Split case 1.1")
  expect tab.texts(css(".usual button"))[18..] == ["a with b", "a with c", "b with c"]
}

test "widening a case takes its mark away, and says so" {
  tab = open_tab("/")
  tab.click("b > 0")
  expect tab.value("Condition of case 2.1") == "b > 0"
  enter(tab, "Condition of case 2.1", "b >= 0")
  expect not tab.is_checked("Mark case 2.1 proved")
  expect tab.is_visible("1 case gained integers, and will need marking again.")
  tab.click("Undo")
  expect tab.is_checked("Mark case 2.1 proved") and conditions(tab)[4] == "b > 0"
}

test "the theorem's assumption can be given and taken away" {
  tab = open_tab("/")
  tab.click("Add an assumption")
  enter(tab, "Assumption", "a != 0 and b nonzero")
  expect tab.texts(css(".hypothesis p")) == ["Let a and b be integers such that a ≠ 0 and b ≠ 0."]
  expect missed(tab) == []
  tab.click("Change the assumption")
  enter(tab, "Assumption", "")
  expect missed(tab).size == 6
}

test "a case that's too intricate to check says so, and isn't complete" {
  tab = open_tab("/")
  tab.click("Split case 1.1")
  enter(tab, "New case", "{undecidable('a')} or a <= 100")
  expect tab.texts(css(".standing"))
    == ["Has a gap", "In progress", "Undecided", "Undecided", "Has a gap"]
}

test "a case can be moved among its siblings, by the keys or by dragging" {
  tab = open_tab("/")
  tab.press_in("Move b ≥ 0", "space")
  tab.press("down")
  tab.press("space")
  expect conditions(tab) == ["a > 0", "b < 0", "b ≥ 0", "a < 0", "b > 0", "b < 0"]
  tab.drag("Move a < 0", "Move a > 0")
  expect conditions(tab) == ["a < 0", "b > 0", "b < 0", "a > 0", "b < 0", "b ≥ 0"]
  expect tab.value("Reasoning for case 1") == "Here |a| = −a."
}

test "a condition that the page wrote can be opened and saved again" {
  tab = new_proof([each("n mod 1000 < 500", "always")])
  written = conditions(tab)
  tab.click(css(".condition"))
  expect [tab.value("Condition of case 1")] == written
  tab.press("enter")
  expect tab.texts(css(".refused")) == [] and conditions(tab) == written
}

test "so can a draft that has many alternatives" {
  ranges = List.filled_by(40, at => "\n  {10 * at} <= n < {10 * at + 9}").join("")
  tab = open_outline(outline("0 <= n < 400{ranges}"))
  tab.click("Add the remaining case to the proof")
  tab.click(css("#condition-41"))
  expect tab.value("Condition of case 41").ends_with("n = 389 or n = 399")
  tab.press("enter")
  expect tab.texts(css(".refused")) == [] and missed(tab) == []
}

const large_divisors = """
  always
    997 | n
      991 | n ✓
      991 ∤ n
    997 ∤ n
  """

test "saving a condition unchanged changes nothing, even where it's undecided" {
  tab = open_outline(
    outline(large_divisors.replace("991 | n", each("991 | n", "991 | n or 2 ∤ m")))
  )
  tab.click(css("#condition-2"))
  tab.press_in("Condition of case 1.1", "enter")
  expect not tab.is_visible("Condition of case 1.1") and tab.is_checked("Mark case 1.1 proved")
  expect notices(tab) == [] and tab.is_disabled("Undo the last change")
}

test "a mark that goes because a change is too intricate isn't blamed on a gain" {
  tab = open_outline(outline(large_divisors))
  tab.click(css("#condition-2"))
  enter(tab, "Condition of case 1.1", "991 | n and n >= 0")
  expect not tab.is_checked("Mark case 1.1 proved")
  expect notices(tab)
    == ["The page couldn’t tell whether integers were gained, so 1 case will need marking again."]
  tab.click("Undo")
  expect tab.is_checked("Mark case 1.1 proved")
}

// The page may write a condition in a form that reads back as another, such as "a is odd" for "2 ∤
// a".
test "any condition that's saved unchanged leaves the proof as it was" (
  sketch: Sketch,
  id: Opened,
) {
  set_time_limit(120s)
  var root = outline("always\n  always\n    {undecidable('a')} ✓\n    always ✓")
  if id == :assumption {
    root.condition = sketch.condition()
  } else {
    root.cases[0].condition = sketch.condition()
  }

  tab = open_outline(root)
  tab.click(css("#condition-{Int(id)}"))
  tab.press("enter")
  expect tab.count(css(".condition-form")) == 0
  expect notices(tab) == [] and tab.is_disabled("Undo the last change")
}

type Opened = assumption | first_case

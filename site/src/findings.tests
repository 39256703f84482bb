// What the page finds among a parent's cases: overlaps, and what's too intricate to work out.
import test_tabs { css, open_tab }
import ./helpers { conditions, enter, missed, open_from_menu, open_outline, undrafted, verdict }
import ./rules/samples { outline, undecidable }

with test_tabs

test "an overlap comes with an example, and can be trimmed away" {
  tab = open_tab("/")
  tab.click("Add a case to the proof")
  enter(tab, "New case", "a <= 0")
  expect tab.texts(css(".overlap > span")) == ["Cases 2 and 3 both cover a = −1, b = 0"]
  tab.click("Mark case 3 proved")
  tab.click("Trim case 3 away from case 2")
  expect conditions(tab).last() == "a = 0" and tab.count(css(".overlap")) == 0
  expect tab.is_checked("Mark case 3 proved")
}

test "a case that's wholly inside another can't be trimmed" {
  tab = open_tab("/")
  tab.click("Add a case to the proof")
  enter(tab, "New case", "a = 7")
  expect tab.texts(css(".overlap")) == ["Cases 1 and 3 both cover a = 7, b = 0"]
}

test "three overlaps are listed, and the rest on request" {
  tab = open_tab("/")
  open_from_menu(tab, "Sierpiński’s number, 78557")
  tab.click("Add a case to the proof")
  enter(tab, "New case", "n mod 9 = 3")
  expect tab.texts(css(".overlap > span")) == [
    "Cases 1 and 3 both cover n = 4",
    "Cases 2 and 3 both cover n = 1",
    "Cases 2 and 5 both cover n = 33",
  ]
  tab.click("Show all 5 overlaps")
  expect tab.texts(css(".overlap > span"))[3..]
    == ["Cases 1 and 7 both cover n = 12", "Cases 2 and 7 both cover n = 21"]
}

const primes = """
  n > 1
    2 | n ✓
    3 | n ✓
    5 | n ✓
    7 | n ✓
    11 | n ✓
    13 | n ✓
    17 | n ✓
  """

test "a split that's too intricate to work out still has its small missed integers named" {
  tab = open_outline(outline(primes))
  expect verdict(tab) == ["Not yet.", "1 gap", "7 marked proved"]
  expect missed(tab) == ["n = 19", "n = 23", "n = 29"] and tab.is_visible(undrafted)
  expect tab.texts(css(".overlap > span")).first() == "Cases 1 and 2 both cover n = 6"
  tab.click("Share")
  tab.click("Copy as text")
  expect (tab.copied() else "").contains("\nMISSED: for example, n = 19.\n")
}

test "finding no small integers missed proves nothing" {
  rest = "n is odd and 3 ∤ n and 5 ∤ n and 7 ∤ n and 11 ∤ n and 13 ∤ n and 17 ∤ n"
  tab = open_outline(outline("{primes}\n  {rest} ✓"))
  expect verdict(tab) == ["Can’t tell.", "7 marked proved"] and missed(tab) == []
}

test "a gap among cases whose overlaps can't be worked out says so" {
  note = "These cases are too intricate to check for overlaps."
  expect not open_outline(outline(primes)).is_visible(note)
  tab = open_outline(outline("m > 2\n  n mod 997 = 1\n  n mod 991 = 2"))
  expect missed(tab) == ["m = 3, n = 0", "m = 4, n = 0", "m = 3, n = −1"] and tab.is_visible(note)
}

test "a case that's too intricate to check says so, and isn't complete" {
  tab = open_tab("/")
  tab.click("Split case 1.1")
  enter(tab, "New case", "{undecidable('a')} or a <= 100")
  expect tab.texts(css(".standing"))
    == ["Has a gap", "In progress", "Undecided", "Undecided", "Has a gap"]
}

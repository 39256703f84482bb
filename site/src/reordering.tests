// Considering another variable first.
import test_tabs { css, open_tab }
import ./helpers {
  add_cases, conditions, drafts, enter, missed, new_proof, notices, open_outline, reasonings,
  verdict,
}
import ./rules/samples { outline }

with test_tabs

test "another variable can be considered first, and the same integers are still missed" {
  tab = open_tab("/")
  tab.click("Consider b first in the proof")
  expect conditions(tab) == ["b > 0", "a > 0", "a < 0", "b = 0", "a > 0", "b < 0", "a > 0", "a < 0"]
  expect drafts(tab) == ["a = 0", "a ≤ 0", "a = 0"]
  expect tab.value("Reasoning for case 1.2")
    == "Here |a| = −a.\n\nThen ab < 0, so |ab| = (−a)b = |a| · |b|."
  expect tab.is_checked("Mark case 1.2 proved") and not tab.is_checked("Mark case 3.2 proved")
  expect tab.is_visible("Consider a first in the proof")
  expect notices(tab) == ["Now b comes first. Check that your reasoning still reads well."]
  tab.click("Undo")
  expect conditions(tab) == ["a > 0", "b ≥ 0", "b < 0", "a < 0", "b > 0", "b < 0"]
}

test "when several variables could come first, they're offered in a menu" {
  tab = open_tab("/")
  tab.click("Split case 2.2")
  enter(tab, "New case", "c odd")
  expect tab.texts(css(".hypothesis var")) == ["a", "b", "c"]
  tab.click("Reorder the proof")
  tab.click("Consider c first")
  expect tab.texts(css(".paper > .cases > li > .case > header h3")) == ["c is odd", "c is even"]
}

test "a nested case is reordered by itself" {
  tab = open_outline(outline("always\n  c > 0\n    a > 0\n      b > 0 ✓\n  c <= 0"))
  tab.click("Consider b first in case 1")
  expect helpers.conditions(tab) == ["c > 0", "b > 0", "a > 0", "c ≤ 0"]
}

test "considering b first leaves its ties below, where they say something" {
  tab = open_outline(outline("""
    a ≥ 0
      a < b: One. ✓
      a ≥ b: Two.
        b > 0: Three. ✓
        b ≤ 0: Four.
    """))

  expect verdict(tab).first() == "Covered, but not finished."
  tab.click("Consider b first in the proof")
  expect conditions(tab) == ["b > 0", "a < b", "a ≥ b", "b ≤ 0"]
  expect ["1.1", "1.2", "2"].map(it => tab.value("Reasoning for case {it}"))
    == ["One.", "Two.\n\nThree.", "Two.\n\nFour."]
  expect ["1.1", "1.2", "2"].map(it => tab.is_checked("Mark case {it} proved"))
    == [true, true, false]
  expect verdict(tab).first() == "Covered, but not finished." and tab.count(css(".reorder")) == 0
}

test "reordering closes a gap whose integers another case has, and Undo opens it again" {
  tab = new_proof(["a >= 0", "a = 0", "a < 0"])
  tab.click("Split case 1")
  add_cases(tab, ["b >= 0", "b < 0"])
  tab.click("Split case 2")
  enter(tab, "New case", "b > 0")
  for number in ["1.1", "1.2", "2.1", "3"] { tab.click("Mark case {number} proved") }
  expect verdict(tab) == ["Not yet.", "1 gap", "4 marked proved"]

  tab.click("Consider b first in the proof")
  expect verdict(tab) == ["Yes, all covered."] and missed(tab) == []
  tab.click("Undo")
  expect verdict(tab) == ["Not yet.", "1 gap", "4 marked proved"]
}

test "a reordering that closes a gap says so, and names integers that were in it" {
  tab = open_outline(outline("always\n  a = 0\n    b > 0 ✓\n  a >= 0 ✓\n  a < 0 ✓"))
  expect verdict(tab).first() == "Not yet."
  tab.click("Consider b first in the proof")
  expect verdict(tab) == ["Yes, all covered."]
  expect notices(tab) == [
    "Now b comes first. A gap was closed: it had a = 0, b = 0, which another case already covered. Check that your reasoning still reads well.",
  ]
  tab.click("Undo")
  expect verdict(tab).first() == "Not yet." and missed(tab).first() == "a = 0, b = 0"
}

test "a reordering that drops an impossible copy drops the sentence that Mirror wrote" {
  (words, moved_up) =
    each(("Words.", ""), ("Never happens.", "From the case “a < 0”: Never happens."))
  tab = open_outline(outline("a > 0\n  b < 0: Words.\n  b ≥ 0\n    a > 1\n    a = 1"))
  tab.click("Mirror case 1")
  tab.type("Reasoning for case 2", tab.value("Reasoning for case 2").replace("Words.", words))
  tab.click("Reorder the proof")
  tab.click("Consider a first")
  expect tab.value("Reasoning for the proof") == moved_up
  expect conditions(tab) == ["a > 1", "b < 0", "b ≥ 0", "a = 1", "b < 0", "b ≥ 0"]
  expect reasonings(tab) == ["", "Words.", "", "", "Words.", ""]
}

test "a copy that's possible keeps that sentence through a reordering" {
  tab = open_outline(outline("always\n  a < 0: Words.\n  a ≥ 0\n    b > 0\n    b ≤ 0"))
  tab.click("Mirror case 1")
  tab.click("Reorder the proof")
  tab.click("Consider b first")
  expect tab.value("Reasoning for the proof") == ""
  expect conditions(tab)[..4] == ["b < 0", "a < 0", "b < 0", "a ≥ 0"]
  expect reasonings(tab)[..4] == ["", "Words.", "Swap a and b in what follows.\n\nWords.", ""]
}

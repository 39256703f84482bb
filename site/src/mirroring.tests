// Mirroring a case, from the control to the verdict.
import test_tabs { css, open_tab, role }
import ./helpers {
  add_cases, conditions, drafts, missed, missed_values, new_proof, notices, open_outline,
  reasonings, share_with_friend, values_in, verdict,
}
import ./rules/samples { outline }

with test_tabs

test "a branch of the triangle inequality is mirrored, and one Undo takes it back" {
  tab = new_proof(["a ≥ 0 and b ≥ 0", "a < 0 and b < 0", "a ≥ 0 and b < 0"])
  tab.click("Close")
  tab.type("Reasoning for case 3", "Here |a| + |b| = a − b.")
  tab.click("Split case 3")
  add_cases(tab, ["a + b ≥ 0", "a + b < 0"])
  tab.type("Reasoning for case 3.1", "One.")
  tab.type("Reasoning for case 3.2", "Two.")
  (before, written) = (conditions(tab), reasonings(tab))
  expect verdict(tab).first() == "Not yet."

  tab.click("Mirror case 3")
  expect tab.texts(css(".case .case-number")) == ["1", "2", "3", "3.1", "3.2", "4", "4.1", "4.2"]
  expect conditions(tab) == before + ["b ≥ 0 and a < 0", "a + b ≥ 0", "a + b < 0"]
  expect reasonings(tab)
    == written + ["Swap a and b in what follows.\n\nHere |a| + |b| = a − b.", "One.", "Two."]
  expect verdict(tab).first() == "Covered, but not finished." and tab.count(css(".overlap")) == 0
  expect notices(tab) == []

  tab.click("Undo the last change")
  expect conditions(tab) == before and reasonings(tab) == written
  expect verdict(tab).first() == "Not yet."
}

test "a copy is an ordinary case, which is saved and shared" {
  tab = new_proof(["a < b", "a = b"])
  tab.click("Mirror case 1")
  expect conditions(tab) == ["a < b", "b < a", "a = b"] and reasonings(tab) == ["", "", ""]
  tab.type("Reasoning for case 2", "Likewise.")
  expect reasonings(tab) == ["", "Likewise.", ""]

  tab.reload()
  friend = share_with_friend(tab)
  for it in [tab, friend] {
    expect conditions(it) == ["a < b", "b < a", "a = b"] and reasonings(it) == ["", "Likewise.", ""]
  }
}

test "a mirrored remainder covers the third class" {
  tab = new_proof(["a ≡ b + 1 (mod 3)", "a ≡ b (mod 3)"])
  tab.click("Mirror case 1")
  expect conditions(tab) == ["a ≡ b + 1 (mod 3)", "b ≡ a + 1 (mod 3)", "a ≡ b (mod 3)"]
  expect missed(tab) == [] and tab.count(css(".overlap")) == 0
}

test "a mirrored difference leaves the near pairs" {
  tab = new_proof(["a ≥ b + 2"])
  tab.click("Mirror case 1")
  expect conditions(tab) == ["a ≥ b + 2", "b ≥ a + 2"] and missed_values(tab).size == 3
  expect missed_values(tab).all(it => (it[0] - it[1]).abs() <= 1)
}

test "with three variables, the student chooses the pair" {
  tab = new_proof(["a ≤ b and a ≤ c"])
  tab.click("Mirror case 1")
  expect tab.texts(role(:menuitem)) == ["Swap a and b", "Swap a and c", "Swap b and c"]
  tab.click("Swap a and b")
  tab.click("Mirror case 1")
  tab.click("Swap a and c")
  expect conditions(tab) == ["a ≤ b and a ≤ c", "c ≤ b and c ≤ a", "b ≤ a and b ≤ c"]
  examples = tab.texts(css(".overlap .math")).map(text => values_in(text))
  expect missed(tab) == [] and examples.size == 3
  expect examples.all(values => values.size == 3 and Set.of(values).size < 3)
}

test "a copy of a copy asks for both swaps, the latest first" {
  tab = open_outline(outline("always\n  a < b < c: Words."))
  for (number, swap) in [(1, "Swap a and b"), (2, "Swap a and c")] {
    tab.click("Mirror case {number}")
    tab.click(swap)
  }

  expect conditions(tab) == ["a < b < c", "b < a < c", "b < c < a"]
  expect reasonings(tab).last()
    == "Swap a and c in what follows.\n\nSwap a and b in what follows.\n\nWords."
  expect drafts(tab) == ["a = b or a = c or b ≥ c"]
}

test "a pair needs a variable from the case's own condition" {
  tab = open_outline(outline("always\n  a > 0\n    b < c\n  b < c"))
  tab.click("Mirror case 1")
  expect tab.texts(role(:menuitem)) == ["Swap a and b", "Swap a and c"]
}

test "the assumption isn't swapped, so a copy may be impossible" {
  tab = open_outline(outline("a > 0\n  b < 0\n  b ≥ 0"))
  tab.click("Mirror case 1")
  expect conditions(tab) == ["b < 0", "a < 0", "b ≥ 0"]
  expect tab.texts(css(".case[data-status=impossible] h3")) == ["a < 0"]
  expect tab.texts(css(".hypothesis p")) == ["Let a and b be integers such that a > 0."]
}

test "Mirror isn't offered without a pair, or for the whole proof" {
  expect new_proof(["n < 0", "n ≥ 0"]).count(css(".mirror")) == 0
  tab = open_outline(outline("a < b\n  always\n  a > 0"))
  expect tab.count(css(".mirror")) == 1 and tab.is_visible("Mirror case 2")
}

test "a mirror is refused just if the outline would have over 300 cases" {
  set_time_limit(120s)
  count = each(297, 298)
  others = List.filled_by(count - 3, at => "\n  a = {at} and b = {at}").join("")
  tab = open_outline(outline("always\n  a < b\n    a < 0\n    a ≥ 0{others}"))
  before = conditions(tab)
  tab.click("Mirror case 1")
  is_refused = count == 298
  expect tab.is_visible("An outline can have up to 300 cases, nested up to 8 deep.") == is_refused
  expect tab.is_disabled("Undo the last change") == is_refused
  expect conditions(tab)
    == if is_refused { before } else { before[..3] + ["b < a", "b < 0", "b ≥ 0"] + before[3..] }
}

test "mirroring a marked case doesn't finish the proof" {
  tab = open_outline(outline("always\n  a ≤ b\n    a < b ✓\n    a = b ✓"))
  tab.click("Mirror case 1")
  expect ["1.1", "1.2", "2.1", "2.2"].map(it => tab.is_checked("Mark case {it} proved"))
    == [true, true, false, true]
  expect notices(tab) == ["1 mark wasn’t copied. Only you can mark new integers as proved."]
  expect verdict(tab).first() == "Covered, but not finished."
  tab.click("Mark case 2.1 proved")
  expect verdict(tab) == ["Yes, all covered."]
}

test "a case is mirrored by keyboard, and the focus goes to the copy" {
  has_menu = each(false, true)
  tab = open_outline(
    outline("{if has_menu { "c > 0" } else { "always" }}\n  a < b\n    a > 0\n  a = b")
  )
  tab.focus("Mirror case 1")
  tab.press("enter")
  if has_menu { tab.press("enter") }
  expect conditions(tab) == ["a < b", "a > 0", "b < a", "b > 0", "a = b"]
  expect tab.is_focused(css(".condition", text: "b < a"))
  tab.press("ctrl+z")
  expect conditions(tab) == ["a < b", "a > 0", "a = b"]
}

test "on a phone, the deepest case is mirrored by touch, with the last of many pairs" {
  chain = List.filled_by(8, at => "\n{"  ".repeat(at + 1)}a > b + {at}").join("")
  tab = open_outline(outline("c < d < e < f < g < h < i < j < k < l < m < n{chain}"))
  tab.resize(360, 740)
  tab.tap("Mirror case 1.1.1.1.1.1.1.1")
  menu = tab.bounding_box(role(:menu))
  expect menu.x >= 0.0 and menu.x + menu.width <= 360.0
  expect menu.y >= 0.0 and menu.y + menu.height <= 740.0
  tab.tap("Swap b and n")
  expect conditions(tab).last() == "a > n + 7" and not tab.overflows_horizontally(css("html"))
}

test "the help says what Mirror does, and still opens at its start" {
  tab = open_tab("/")
  tab.click("How it works")
  expect tab.has_text(role(:dialog), "Mirror adds a copy of a case and all below it")
  expect tab.bounding_box(css(".help h2")).y >= 0.0
}

// Undo and Redo, by their keys and by their buttons.
import test_tabs { BrowserTab, css, open_tab }
import ./reading { conditions, enter, verdict }

with test_tabs

fn with_one_case() -> BrowserTab {
  tab = open_tab("/")
  tab.click("New proof")
  tab.type("Theorem", "T")
  enter(tab, "New case", "n < 0")
  tab
}

test "after “Add it”, the keys take back that case and then the mark, and leave the writing" {
  mod = each("ctrl", "meta")
  tab = with_one_case()
  tab.type("Reasoning for case 1", "Then -n is positive.")
  tab.click("Mark case 1 proved")
  tab.click("Add the remaining case to the proof")

  for is_marked in [true, false] {
    tab.press("{mod}+z")
    expect conditions(tab) == ["n < 0"] and verdict(tab).first() == "Not yet."
    expect tab.value("Theorem") == "T"
      and tab.value("Reasoning for case 1") == "Then -n is positive."
    expect tab.is_checked("Mark case 1 proved") == is_marked
  }

  for _ in 0..2 { tab.press("{mod}+shift+z") }
  expect conditions(tab) == ["n < 0", "n ≥ 0"] and tab.is_checked("Mark case 1 proved")
}

test "the keys take back a case that was typed, and share their steps with the buttons" {
  tab = with_one_case()
  tab.press("ctrl+z")
  expect conditions(tab) == [] and tab.value("Theorem") == "T"

  tab.press("ctrl+shift+z")
  tab.type("Reasoning for case 1", "one two")
  for button in ["Undo the last change", "Redo the change"] { tab.click(button) }
  tab.click("Reasoning for case 1")
  tab.press("ctrl+z")
  expect tab.value("Reasoning for case 1") == ""
  tab.press("ctrl+shift+z")
  expect tab.value("Reasoning for case 1") == "one two"
}

// The page as a whole. Each feature has a file of tests beside this one.
import test_tabs { css, open_tab, role }
import ./helpers { conditions, drafts, enter, missed, new_proof, open_from_menu, verdict }

with test_tabs

test "the first visit shows a proof that has lost some cases" {
  tab = open_tab("/")
  expect tab.texts(css(".hypothesis p")) == ["Let a and b be integers."]
  expect conditions(tab) == ["a > 0", "b ≥ 0", "b < 0", "a < 0", "b > 0", "b < 0"]
  expect tab.texts(css(".case .case-number")) == ["1", "1.1", "1.2", "2", "2.1", "2.2"]
  expect tab.texts(css(".given")) == ["given a > 0", "given a > 0", "given a < 0", "given a < 0"]
  expect missed(tab) == [
    "a = −1, b = 0", "a = −2, b = 0", "a = −3, b = 0", "a = 0, b = 0", "a = 0, b = 1",
    "a = 0, b = −1",
  ]
}

test "README.md's first proof runs just as it's shown" {
  tab = new_proof(["n < 0", "n > 1"], theorem: "n² ≥ n for every integer n.")
  expect verdict(tab).first() == "Not yet."
  expect missed(tab) == ["n = 0", "n = 1"] and drafts(tab) == ["n = 0 or n = 1"]
  tab.click(css("button", text: "Add it"))
  expect conditions(tab) == ["n < 0", "n > 1", "n = 0 or n = 1"] and missed(tab) == []
  expect verdict(tab).first() == "Covered, but not finished."

  for at, words in ["Then n² > 0 > n.", "Then n² = n · n > n.", "Then n² = n."] {
    tab.type("Reasoning for case {at + 1}", words)
  }

  expect tab.texts(css(".mark")) == ["Mark proved", "Mark proved", "Mark proved"]
  for number in 1..=3 { tab.click("Mark case {number} proved") }
  expect verdict(tab) == ["Yes, all covered."]
}

test "the page fits a phone, even with nested cases and a form open" {
  tab = open_tab("/")
  tab.resize(360, 740)
  expect tab.is_visible("The page checks your conditions, never your reasoning.")
  tab.click("Split case 2.2")
  enter(tab, "New case", "a mod 12 = 1, 5, 7 and -1000000 < b < -17")
  expect not tab.overflows_horizontally(css("html"))
  open_from_menu(tab, "Sierpiński’s number, 78557")
  expect not tab.overflows_horizontally(css("html"))
}

test "clicking and typing at random never breaks the page" {
  set_time_limit(120s)
  open_tab("/").run_random_steps(150)
}

test "the help says that a mark is only the author's word" {
  tab = open_tab("/")
  tab.click("How it works")
  expect tab.has_text(
    role(:dialog),
    "That’s your word, since the page never checks your reasoning.",
  )
}

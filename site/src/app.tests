import test_tabs { css, open_tab, role }
import ./helpers { conditions, enter, missed, new_proof, open_from_menu, verdict }
import ./rules/samples { undecidable }

with test_tabs

test "the first visit shows a proof that has lost some cases" {
  tab = open_tab("/")
  expect tab.texts(css(".hypothesis p")) == ["Let a and b be integers."]
  expect conditions(tab) == ["a > 0", "b ≥ 0", "b < 0", "a < 0", "b > 0", "b < 0"]
  expect tab.texts(css(".case .case-number")) == ["1", "1.1", "1.2", "2", "2.1", "2.2"]
  expect tab.texts(css(".given")) == ["given a > 0", "given a > 0", "given a < 0", "given a < 0"]
  expect missed(tab) == [
    "a = −1, b = 0", "a = −2, b = 0", "a = −3, b = 0", "a = 0, b = 0", "a = 0, b = 1",
    "a = 0, b = −1",
  ]
}

test "the verdict follows a proof from its gaps to its end, and never vouches for the reasoning" {
  tab = open_tab("/")
  expect verdict(tab) == ["Not yet.", "2 gaps", "1 case to prove", "3 marked proved"]
  tab.click("Add the remaining case to the proof")

  // The top level is covered now, but case 2 still isn't.
  expect verdict(tab) == ["Not yet.", "1 gap", "2 cases to prove", "3 marked proved"]
  tab.click("Add the remaining case to case 2")
  expect verdict(tab) == ["Covered, but not finished.", "3 cases to prove", "3 marked proved"]
  tab.click("3 cases to prove")
  expect tab.is_focused("Reasoning for case 2.2")
  for number in ["2.2", "2.3", "3"] {
    expect not tab.is_visible(role(:img, "End of proof"))
    tab.click("Mark case {number} proved")
  }

  expect verdict(tab) == ["Yes, all covered."] and tab.is_visible(role(:img, "End of proof"))
  expect tab.is_visible("The page checks your conditions, never your reasoning.")
  tab.click("Remove case 1.2")
  expect verdict(tab) == ["Not yet.", "1 gap", "5 marked proved"]
}

test "each verdict explains itself, and none vouches for the reasoning" {
  tab = open_tab("/")
  sentences = css(".verdict h2, .verdict p, .verdict small")
  var seen: List<List<Text>> = [tab.texts(sentences)]
  tab.click("New proof")
  seen.push(tab.texts(sentences))
  enter(tab, "New case", "always")
  seen.push(tab.texts(sentences))
  tab.click("Mark case 1 proved")
  seen.push(tab.texts(sentences))
  tab.click("Add an assumption")
  enter(tab, "Assumption", undecidable('n'))
  seen.push(tab.texts(sentences))
  tab.click("Change the assumption")
  enter(tab, "Assumption", "0 < n < 1")
  seen.push(tab.texts(sentences))

  expect seen.map(lines => lines[..2].join(" ")) == [
    "Not yet. Some integers slip between your cases.",
    "No cases yet. Split the proof, and the page will look for integers that you’ve missed.",
    "Covered, but not finished. No integers are missed. Mark each case once you’ve proved it.",
    "Yes, all covered. No integers are missed, and you’ve marked every possible case as proved.",
    "Can’t tell. Some conditions are too intricate for the page to check.",
    "Nothing to prove. No integers satisfy the theorem’s assumption.",
  ]
  expect seen.all(lines => lines[2..] == ["The page checks your conditions, never your reasoning."])
}

test "a theorem that assumes the impossible isn't celebrated" {
  tab = open_tab("/")
  tab.click("Add an assumption")
  enter(tab, "Assumption", "0 < a < 1")
  expect verdict(tab) == ["Nothing to prove."] and not tab.is_visible(role(:img, "End of proof"))
}

test "the page fits a phone, even with nested cases and a form open" {
  tab = open_tab("/")
  tab.resize(360, 740)
  expect tab.is_visible("The page checks your conditions, never your reasoning.")
  tab.click("Split case 2.2")
  enter(tab, "New case", "a mod 12 = 1, 5, 7 and -1000000 < b < -17")
  expect not tab.overflows_horizontally(css("html"))
  open_from_menu(tab, "Sierpiński’s number, 78557")
  expect not tab.overflows_horizontally(css("html"))
}

test "clicking and typing at random never breaks the page" {
  set_time_limit(120s)
  open_tab("/").run_random_steps(150)
}

test "the verdict doesn't call a proof covered when it can't tell" {
  tab = new_proof(["{undecidable('n')} or -100 <= n <= 100"])
  expect verdict(tab).first() == "Can’t tell." and not tab.is_visible(role(:img, "End of proof"))
  expect tab.texts(css(".note")).last()
    == "These conditions are too intricate to check, so this can’t count as complete. Try fewer divisors or alternatives."
}

test "the help says that a mark is only the author's word" {
  tab = open_tab("/")
  tab.click("How it works")
  expect tab.has_text(
    role(:dialog),
    "That’s your word, since the page never checks your reasoning.",
  )
}

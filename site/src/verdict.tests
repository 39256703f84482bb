// The verdict on the whole proof.
import test_tabs { css, open_tab, role }
import ./helpers { enter, new_proof, verdict }
import ./rules/samples { undecidable }

with test_tabs

test "the verdict follows a proof from its gaps to its end, and never vouches for the reasoning" {
  tab = open_tab("/")
  expect verdict(tab) == ["Not yet.", "2 gaps", "1 case to prove", "3 marked proved"]
  tab.click("Add the remaining case to the proof")

  // The top level is covered now, but case 2 still isn't.
  expect verdict(tab) == ["Not yet.", "1 gap", "2 cases to prove", "3 marked proved"]
  tab.click("Add the remaining case to case 2")
  expect verdict(tab) == ["Covered, but not finished.", "3 cases to prove", "3 marked proved"]
  tab.click("3 cases to prove")
  expect tab.is_focused("Reasoning for case 2.2")
  for number in ["2.2", "2.3", "3"] {
    expect not tab.is_visible(role(:img, "End of proof"))
    tab.click("Mark case {number} proved")
  }

  expect verdict(tab) == ["Yes, all covered."] and tab.is_visible(role(:img, "End of proof"))
  expect tab.is_visible("The page checks your conditions, never your reasoning.")
  tab.click("Remove case 1.2")
  expect verdict(tab) == ["Not yet.", "1 gap", "5 marked proved"]
}

test "each verdict explains itself, and none vouches for the reasoning" {
  tab = open_tab("/")
  sentences = css(".verdict h2, .verdict p, .verdict small")
  var seen: List<List<Text>> = [tab.texts(sentences)]
  tab.click("New proof")
  seen.push(tab.texts(sentences))
  enter(tab, "New case", "always")
  seen.push(tab.texts(sentences))
  tab.click("Mark case 1 proved")
  seen.push(tab.texts(sentences))
  tab.click("Add an assumption")
  enter(tab, "Assumption", undecidable('n'))
  seen.push(tab.texts(sentences))
  tab.click("Change the assumption")
  enter(tab, "Assumption", "0 < n < 1")
  seen.push(tab.texts(sentences))

  expect seen.map(lines => lines[..2].join(" ")) == [
    "Not yet. Some integers slip between your cases.",
    "No cases yet. Split the proof, and the page will look for integers that you’ve missed.",
    "Covered, but not finished. No integers are missed. Mark each case once you’ve proved it.",
    "Yes, all covered. No integers are missed, and you’ve marked every possible case as proved.",
    "Can’t tell. Some conditions are too intricate for the page to check.",
    "Nothing to prove. No integers satisfy the theorem’s assumption.",
  ]
  expect seen.all(lines => lines[2..] == ["The page checks your conditions, never your reasoning."])
}

test "a theorem that assumes the impossible isn't celebrated" {
  tab = open_tab("/")
  tab.click("Add an assumption")
  enter(tab, "Assumption", "0 < a < 1")
  expect verdict(tab) == ["Nothing to prove."] and not tab.is_visible(role(:img, "End of proof"))
}

test "the verdict doesn't call a proof covered when it can't tell" {
  tab = new_proof(["{undecidable('n')} or -100 <= n <= 100"])
  expect verdict(tab).first() == "Can’t tell." and not tab.is_visible(role(:img, "End of proof"))
  expect tab.texts(css(".note")).last()
    == "These conditions are too intricate to check, so this can’t count as complete. Try fewer divisors or alternatives."
}

// Adding cases, typed or ready-made, and the advice for a condition that's refused.
import test_tabs { css, open_tab }
import ./helpers { conditions, enter, missed, new_proof, verdict }

with test_tabs

test "a typed case closes the gap, and its parent is complete once every case is marked" {
  tab = open_tab("/")
  tab.click("Add a case to case 2")
  tab.type("New case", "b=0")
  expect tab.texts(css(".reading")) == ["Reads as b = 0"]
  tab.press("enter")
  expect missed(tab) == ["a = 0, b = 0", "a = 0, b = 1", "a = 0, b = −1"]
  expect tab.is_focused("Add a case to case 2")

  tab.click("Mark case 2.2 proved")
  expect tab.texts(css(".standing")) == ["Has a gap", "Complete", "In progress"]
  tab.click("Mark case 2.3 proved")
  expect tab.texts(css(".standing")) == ["Has a gap", "Complete", "Complete"]
}

test "the form stays open, empty and focused while something is missing" {
  tab = open_tab("/")
  tab.click("Split case 2.2")
  enter(tab, "New case", "b < -1")
  expect tab.value("New case") == "" and tab.is_focused("New case")
  expect missed(tab)[0] == "a = −1, b = −1"
  tab.press("escape")
  expect not tab.is_visible("New case")
}

test "a ready-made split shows which of its cases can't happen" {
  tab = open_tab("/")
  tab.click("Split case 1.1")
  tab.click("Split b by sign")
  expect conditions(tab)[1..5] == ["b ≥ 0", "b < 0", "b = 0", "b > 0"]
  expect tab.texts(css(".impossible"))
    == ["No integers satisfy all of these: b ≥ 0; b < 0. There’s nothing to prove here."]
  expect not tab.is_visible("Mark case 1.1.1 proved") and tab.is_visible("Mark case 1.1.2 proved")
}

test "with two or three variables, a ready-made split compares each pair" {
  tab = open_tab("/")
  tab.click("Split case 1.2")
  expect tab.texts(css(".usual button")).last() == "a with b"
  tab.click("Compare a with b")
  expect conditions(tab)[2..6] == ["b < 0", "a < b", "a = b", "a > b"]
  expect tab.count(css(".impossible")) == 2 and tab.is_visible("Mark case 1.2.3 proved")

  tab.click("Add an assumption")
  enter(tab, "Assumption", "c > a")
  tab.click("Split case 1.1")
  expect tab.texts(css(".usual button"))[18..] == ["a with b", "a with c", "b with c"]
}

test "a condition that can't be read adds nothing, and stays to be mended" {
  tab = open_tab("/")
  tab.click("Add a case to the proof")
  tab.press("enter")
  enter(tab, "New case", "a < a + 1")
  expect tab.texts(css(".refused"))
    == ["Use a only once in a comparison or a remainder, as in a < b + 1 or a > 0."]
  expect tab.value("New case") == "a < a + 1" and conditions(tab).size == 6
  tab.type("New case", "s = 0")
  expect tab.texts(css(".reading")) == ["Reads as s = 0, which brings in s"]
}

test "what the page can't relate is refused with advice, and changes nothing" {
  tab = open_tab("/")
  before = conditions(tab)
  tab.click("Add a case to the proof")
  for (text, advice) in [
    ("2a < b", "Variables can’t be multiplied or divided. You can add or subtract two"),
    ("ab > 0", "variables can’t be multiplied. You can add or subtract two"),
    ("a + b < c", "at most two variables. You can add or subtract two"),
    ("a < a + 1", "Use a only once"),
  ] {
    enter(tab, "New case", text)
    expect tab.has_text(css(".refused"), advice) and conditions(tab) == before
  }
}

const join_advice = "A chain of congruences can have no sign but ≡. Write two facts joined by “and”, as in a = b and b ≡ 1 (mod 2)."

const modulus_advice = "Give each ≡ or ≢ its own modulus, as in a ≡ 0 (mod 3) and b ≡ 1 (mod 3)."

test "= and ≡ aren't taken for each other, wherever a condition is typed" {
  (opener, field) = each(
    ("Add a case to the proof", "New case"),
    ("a > 0", "Condition of case 1"),
    ("Add an assumption", "Assumption"),
  )

  tab = open_tab("/")
  tab.click(opener)
  for (advice, texts) in [
    (join_advice, "a = b ≡ 1 (mod 2); a ≡ b = 1 (mod 2)"),
    (modulus_advice, "n ≡ 1 or n ≡ 2 (mod 3); a ≡ 0 and b ≡ 1 (mod 3)"),
    (modulus_advice, "n ≢ 1 and n ≢ 2 (mod 3); a ≡ b"),
  ] {
    for text in texts.split(';') {
      enter(tab, field, text)
      expect tab.texts(css(".refused")) == [advice] and tab.is_disabled("Undo the last change")
    }
  }
}

test "an equation that's joined to a congruence by “and” leaves its gap" {
  tab = new_proof(["a = b and b ≡ 1 (mod 2)", "a = b and b ≡ 0 (mod 2)", "a + b is odd"])
  for number in 1..=3 { tab.click("Mark case {number} proved") }
  tab.type("Value of b", "2")
  expect verdict(tab).first() == "Not yet."
  expect tab.texts(css(".fate")) == ["a = 0, b = 2 is missed in the proof."]
  expect missed(tab).has("a = 0, b = 2")
}

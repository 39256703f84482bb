// The draft of a remaining case, and adding it. test/drafting.mjs times how long that takes.
import test_tabs { BrowserTab, css, open_tab }
import ./helpers { conditions, drafts, enter, missed, new_proof, open_outline, undrafted, verdict }
import ./rules/samples { outline }

with test_tabs

test "each gap drafts its remaining case, which is added unmarked and ready to write in" {
  tab = open_tab("/")
  expect drafts(tab) == ["b = 0", "a = 0"]
  tab.click("Add the remaining case to case 2")
  expect tab.is_focused("Reasoning for case 2.3") and not tab.is_checked("Mark case 2.3 proved")
  tab.click("Add the remaining case to the proof")
  expect conditions(tab)[6..] == ["b = 0", "a = 0"]
  expect missed(tab) == [] and tab.count(css(".covered")) == 3
}

test "what several divisors miss is drafted as one list of remainders" {
  tab = open_outline(outline("""
    n ≥ 2
      n is even
      n ≡ 0, 2 (mod 3)
      n ≡ 3 (mod 4)
      n ≡ 0, 2, 3 (mod 5)
      n ≡ 0, 3, 5, 6 (mod 7)
      n ≡ 5 (mod 8)
    """))

  expect missed(tab) == ["n = 121", "n = 169", "n = 289"]
  expect drafts(tab) == ["n ≡ 1, 121, 169, 289, 361, 529 (mod 840)"]
}

fn digits() -> List<Text> { List.filled_by(10, digit => "n = {digit}") }

test "what ten values in a row miss is drafted as what's below and above them" {
  expect drafts(new_proof(digits())) == ["n < 0 or n > 9"]
}

test "a gap that would take hundreds of alternatives is shown in time, without a draft" {
  set_time_limit(15s)
  tab = open_outline(samples.positive_pairs(9))
  expect verdict(tab).first() == "Not yet." and missed(tab).size == 3
  expect tab.count(css(".draft b")) == 0 and tab.is_visible(undrafted)

  fewer = open_outline(samples.positive_pairs(2))
  expect drafts(fewer)
    == ["(a ≤ 0 and c ≤ 0) or (a ≤ 0 and d ≤ 0) or (b ≤ 0 and c ≤ 0) or (b ≤ 0 and d ≤ 0)"]
  expect not fewer.is_visible(undrafted)
}

fn common_factors(primes_listed: [Int], letters: Str) -> BrowserTab {
  lines = primes_listed.map(prime => {
    "\n  " + letters.chars.list().map(letter => "{prime} | {letter}").join(" and ")
  })

  open_outline(outline("always{lines.join("")}"))
}

test "six common factors leave a gap with no draft, though five of two variables get one" {
  tab = common_factors([2, 3, 5, 7, 11, 13], "abc")
  expect verdict(tab).first() == "Not yet." and missed(tab).size == 3 and tab.is_visible(undrafted)

  fewer = common_factors([2, 3, 5, 7, 11], "ab")
  expect drafts(fewer).map(draft => draft.split_text(" or ").list().size) == [32]
}

test "a case can be trimmed even where the gap beside it is too intricate to draft" {
  tab = common_factors([2, 3, 5, 7, 11, 13], "ab")
  expect missed(tab).first() == "a = 1, b = 0" and tab.is_visible(undrafted)
  tab.click("Trim case 2 away from case 1")
  expect conditions(tab)[1]
    == "(a ≡ 0 (mod 6) and b ≡ 3 (mod 6)) or (a ≡ 3 (mod 6) and b ≡ 0 (mod 3))"
}

test "adding the draft closes the form, and leaves the focus in the new case" {
  tab = new_proof(digits())
  expect tab.is_visible("New case")
  tab.click("Add the remaining case to the proof")
  expect verdict(tab).first() == "Covered, but not finished." and not tab.is_visible("New case")
  expect tab.is_focused("Reasoning for case 11")
}

type FormStep = toggle | write | erase | enter_case

test "whatever was done with the form, adding the draft closes it just if it's empty" (
  steps: List<FormStep>,
) {
  set_time_limit(120s)
  tab = open_outline(outline("n > 0\n  n odd\n    n = 1"))
  tab.click("Add a case to case 1")
  var text: Text? = ""
  for step in steps[..min(steps.size, 5)] {
    if step != :toggle and text is none { continue }
    match step {
      :toggle => tab.click("Add a case to case 1")
      :write => tab.type("New case", "n <")
      :erase => tab.type("New case", "")
      :enter_case => enter(tab, "New case", "n = 3")
    }

    text = if step == :toggle and text is not none {
      none
    } else if step == :write {
      "n <"
    } else {
      ""
    }
  }

  // Another parent's draft is nothing to do with this form.
  tab.click("Add the remaining case to the proof")
  expect tab.is_visible("New case") == (text is not none)
  tab.click("Add the remaining case to case 1")
  expect tab.is_visible("New case") == (text == "n <")
  if text == "n <" { expect tab.value("New case") == text }
}

// Proofs that relate variables, from the typing to the verdict.
import test_tabs { css }
import ./helpers {
  conditions, drafts, enter, missed, missed_values, new_proof, open_outline, share_with_friend,
  verdict,
}
import ./rules/samples { outline }

with test_tabs

test "less and greater miss the diagonal, and the finished proof is saved, shared and copied" {
  tab = new_proof(["a < b", "a > b"])
  for number in [1, 2] { tab.click("Mark case {number} proved") }
  expect verdict(tab).first() == "Not yet." and drafts(tab) == ["a = b"]
  expect missed(tab) == ["a = 0, b = 0", "a = 1, b = 1", "a = −1, b = −1"]
  expect tab.texts(css(".squares .square")) == List<Text>.filled_by(169, at => {
    (a, b) = (Int(at) % 13 - 6, 6 - Int(at) / 13)
    if a < b { "1" } else if a > b { "2" } else { "?" }
  })

  tab.click("Add the remaining case to the proof")
  tab.click("Mark case 3 proved")
  expect verdict(tab) == ["Yes, all covered."]
  tab.reload()
  friend = share_with_friend(tab)
  for it in [tab, friend] {
    expect verdict(it) == ["Yes, all covered."] and conditions(it) == ["a < b", "a > b", "a = b"]
  }

  tab.click("Share")
  tab.click("Copy as text")
  expect (tab.copied() else "").contains(
    "Case 1: a < b. [Marked proved]\nCase 2: a > b. [Marked proved]\nCase 3: a = b. [Marked proved]"
  )
}

test "a tie for the smallest of three is found, and drafted in one chain" {
  tab = open_outline(outline("always\n  a ≤ b and a ≤ c\n  b < a and b < c\n  c < a and c < b"))
  expect missed_values(tab).size == 3 and missed_values(tab).all(it => it[1] == it[2] < it[0])
  expect drafts(tab) == ["a > b = c"]
}

test "the way that two intervals can meet, and that the cases forgot, is drafted in one chain" {
  tab = open_outline(outline("a ≤ b and c ≤ d\n  b < c\n  d < a\n  a ≤ c ≤ b"))
  expect verdict(tab).first() == "Not yet." and drafts(tab) == ["c < a ≤ d"]
  expect missed(tab).first() == "a = 0, b = 0, c = −1, d = 0"
}

test "the orderings of four variables cover everything, unless they're strict" {
  set_time_limit(30s)
  tab = open_outline(samples.orderings("abcd", "≤"))
  expect verdict(tab) == ["Yes, all covered."] and conditions(tab).size == 24
  expect conditions(tab).first() == "a ≤ b ≤ c ≤ d" and conditions(tab).last() == "d ≤ c ≤ b ≤ a"

  strict = open_outline(samples.orderings("abcd", "<"))
  expect verdict(strict).first() == "Not yet." and missed_values(strict).size == 3
  expect missed_values(strict).all(values => values.size == 4 and Set.of(values).size < 4)
  expect drafts(strict) == ["a = b or a = c or a = d or b = c or b = d or c = d"]
}

test "nothing lies between neighboring integers" {
  tab = open_outline(outline("""
    always
      a ≤ b
      a ≥ b + 1
      a < b < c < a + 2
      a + b = 1 and a = b
      a is even and b is even and a < b < a + 2
    """))

  expect missed(tab) == [] and tab.count(css(".overlap")) == 0
  expect tab.texts(css(".impossible .math"))
    == ["a < b < c < a + 2", "a + b = 1 and a = b", "a is even and b is even and a < b < a + 2"]
}

test "two odd numbers have a difference or a sum that 4 divides" {
  tab = open_outline(outline("a is odd and b is odd\n  a ≡ b (mod 4)\n  a + b is odd"))
  expect tab.texts(css(".case .standing")) == ["Impossible"]
  expect tab.is_visible("Mark case 1 proved") and missed_values(tab).size == 3
  expect missed_values(tab).all(it => it[0] % 2 != 0 and (it[0] + it[1]) % 4 == 0)
  tab.click("Add a case to the proof")
  enter(tab, "New case", "4 | a + b")
  expect verdict(tab).first() == "Covered, but not finished." and tab.count(css(".overlap")) == 0
}

test "one missed pair is found, however far away it is" {
  tab = open_outline(outline("1000000 ≤ a < b\n  a > 1000000\n  b > a + 1"))
  expect verdict(tab).first() == "Not yet." and missed(tab) == ["a = 1000000, b = 1000001"]
}

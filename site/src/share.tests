// Sharing a proof as a link, or as text.
import test_tabs { css, open_tab }
import ./examples { Example }
import ./helpers { conditions, open_from_menu, share_with_friend }
import ./rules/sharing

with test_tabs

test "a link opens the same proof in another browser, and a reload keeps later work" {
  tab = open_tab("/")
  tab.type("Reasoning for case 2.2", "Then ab > 0 & so on: 100% ∎")
  friend = share_with_friend(tab)
  expect conditions(friend) == conditions(tab) and friend.is_checked("Mark case 2.1 proved")
  expect friend.value("Reasoning for case 2.2") == "Then ab > 0 & so on: 100% ∎"
  friend.visit("/#{tab.copied()?.cut('#').1 else ""}")
  friend.click("Remove case 1")
  friend.reload()
  expect conditions(friend).size == 3
  friend.click("Proofs")
  expect friend.count(css(".saved-title")) == 1
}

test "a damaged link says so" {
  tab = open_tab("/#proof=eyJzdGF0ZW1lbnQiOi")
  expect tab.is_visible("That link is damaged, so its proof can’t be opened.")
  expect conditions(tab).size == 6
}

test "the copied text admits to its gaps" {
  tab = open_tab("/")
  open_from_menu(tab, "Why 24 divides n² − 1")
  tab.click("Share")
  tab.click("Copy as text")
  expect tab.copied() == """
    Theorem. If neither 2 nor 3 divides n, then 24 divides n² − 1.
    Assume n is odd and n ≢ 0 (mod 3).

    Proof. [Has a gap]
    Divide n by 12.
    Case 1: n ≡ 1 (mod 12). [Marked proved]
      (12k + 1)² − 1 = 24(6k² + k).
    Case 2: n ≡ 5 (mod 12). [Marked proved]
      (12k + 5)² − 1 = 24(6k² + 5k + 1).
    Case 3: n ≡ 7 (mod 12). [Marked proved]
      (12k + 7)² − 1 = 24(6k² + 7k + 2).
    Case 4: n ≡ 9 (mod 12). [Impossible]
    MISSED: for example, n = −1.

    The conditions were checked by machine. The written reasoning was not.
    """
}

test "a proof that came in a link is kept, even if it's never changed" {
  tab = open_tab("/")
  open_from_menu(tab, "Squares and threes")
  friend = share_with_friend(tab)
  friend.reload()
  expect conditions(friend) == ["n ≡ 0 (mod 3)", "n ≡ 1 (mod 3)"]
}

// A page test can't serve the site from a folder, so test/links.mjs does that.
test "opening a link leaves the page at its own address" {
  home = each("/", "/index.html", "/?course=math%20101")
  link = "{home}#{sharing.to_fragment(Example.squares.proof())}"
  tab = open_tab(link)
  expect conditions(tab) == ["n ≡ 0 (mod 3)", "n ≡ 1 (mod 3)"] and tab.address() == home
  tab.click("Share")
  tab.click("Copy a link")
  expect (tab.copied() else "").ends_with(link)

  tab.visit("{home}#proof=damaged")
  expect tab.address() == home
}

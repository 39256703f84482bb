// Saving proofs in the browser, the examples, and stored text that's damaged.
import test_tabs { css, open_tab, wait }
import ./helpers { conditions, drafts, enter, missed, new_proof, open_from_menu, verdict }

with test_tabs

fn saved_titles(tab: test_tabs.BrowserTab) -> List<Text> {
  tab.click("Proofs")
  titles = tab.texts(css(".saved-title"))
  tab.press("escape")
  titles
}

test "a proof can be written from nothing, and is still there after a reload" {
  tab = new_proof([])
  expect verdict(tab) == ["No cases yet."] and tab.is_focused("Theorem")
  tab.type("Theorem", "n² + n is even.")
  enter(tab, "New case", "n even")
  expect missed(tab) == ["n = 1", "n = −1", "n = 3"]
  enter(tab, "New case", "n odd")
  tab.type("Reasoning for case 2", "Then n + 1 is even.")
  tab.click("Mark case 2 proved")

  tab.reload()
  expect tab.value("Theorem") == "n² + n is even." and conditions(tab) == ["n is even", "n is odd"]
  expect tab.value("Reasoning for case 2") == "Then n + 1 is even."
  expect verdict(tab) == ["Covered, but not finished.", "1 case to prove", "1 marked proved"]
}

test "each example shows what it's there to show" {
  tab = open_tab("/")
  open_from_menu(tab, "Squares and threes")
  expect missed(tab) == ["n = −1", "n = 2", "n = −4"]
  expect tab.texts(css(".squares .hole"))[..3] == ["−46", "−43", "−40"]
  open_from_menu(tab, "Why 24 divides n² − 1")
  expect drafts(tab) == ["n ≡ 11 (mod 12)"] and tab.count(css(".impossible")) == 1
  open_from_menu(tab, "Sierpiński’s number, 78557")
  expect missed(tab) == ["n = 3", "n = 39", "n = 75"]
  expect drafts(tab) == ["n ≡ 3 (mod 36)"]
  open_from_menu(tab, "The larger and the smaller")
  expect tab.value("Theorem").contains("max(a, b) + min(a, b) = a + b")
  expect drafts(tab) == ["a = b"]
  open_from_menu(tab, "Sums of two squares")
  tab.click("Consider b first in the proof")
  expect verdict(tab) == ["Yes, all covered."]
}

test "an example is saved only once it's changed, and Undo stays with its own proof" {
  tab = open_tab("/")
  open_from_menu(tab, "Squares and threes")
  expect saved_titles(tab) == []
  tab.type("Theorem", "Mine")
  tab.click("Remove case 1")
  tab.click("Split case 1")
  open_from_menu(tab, "Squares and threes")
  expect conditions(tab).size == 2 and not tab.is_visible("New case")
  expect tab.is_disabled("Undo the last change") and not tab.is_visible("Undo")
  open_from_menu(tab, "Mine")
  expect conditions(tab) == ["n ≡ 1 (mod 3)"]
}

test "deleting a proof asks first, and leaves the others" {
  tab = open_tab("/")
  tab.type("Theorem", "First")
  tab.click("New proof")
  tab.type("Theorem", "Second")
  open_from_menu(tab, "Delete this proof…")
  tab.click("Cancel")
  expect saved_titles(tab) == ["Second", "First"]
  open_from_menu(tab, "Delete this proof…")
  tab.click("Delete")
  expect saved_titles(tab) == ["First"] and tab.value("Theorem") == "First"
}

test "two tabs can take turns on one proof, or work on different ones" {
  tab = open_tab("/")
  tab.type("Theorem", "Shared")
  other = open_tab("/")
  other.click("Remove case 1")
  wait(1s)
  expect conditions(tab).size == 3 and tab.is_disabled("Undo the last change")

  other.click("New proof")
  other.type("Theorem", "Theirs")
  tab.click("Mark case 1.2 proved")
  wait(1s)
  expect saved_titles(other) == ["Shared", "Theirs"] and not tab.is_disabled("Undo the last change")
}

test "work goes on when it can't be saved" {
  tab = open_tab("/")
  tab.set_storage_full(true)
  tab.click("Remove case 1")
  tab.click("Mark case 1.2 proved")
  expect verdict(tab) == ["Not yet.", "2 gaps", "2 marked proved"]
}

// Saves a proof of each theorem, with the cases "n is even" and "n is odd".
fn tab_with_proofs(theorems: [Str]) -> test_tabs.BrowserTab {
  tab = open_tab("/")
  for theorem in theorems {
    tab.click("New proof")
    tab.type("Theorem", theorem)
    tab.click("Split n by parity")
  }

  tab
}

fn stored(tab: test_tabs.BrowserTab) -> Text { tab.stored(:local, "proofs") else "" }

fn reload_with(tab: test_tabs.BrowserTab, text: Str) {
  tab.store(:local, "proofs", text, is_heard: false)
  tab.reload()
}

// Gives two of the theorem's cases the same id.
fn damaged(text: Str, theorem: Str) -> Text {
  (before, some(proof)) = text.cut_text("\"{theorem}\"") else panic("it isn't saved")
  (start, some(rest)) = proof.cut_text(`"id":2`) else panic("it has no second case")
  "{before}\"{theorem}\"{start}\"id\":1{rest}"
}

fn warning(tab: test_tabs.BrowserTab) -> List<Text> { tab.texts(css(".unreadable strong")) }

fn copy_unreadable(tab: test_tabs.BrowserTab) -> Text {
  tab.click("Copy the stored text")
  tab.copied() else ""
}

test "a damaged proof hides no others, and its text outlasts saves and reloads" {
  tab = tab_with_proofs(["A", "B", "C"])
  expect warning(tab) == []
  text = damaged(stored(tab), "B")
  reload_with(tab, text)
  expect saved_titles(tab) == ["C", "A"] and warning(tab) == ["1 saved proof couldn’t be read."]
  expect tab.value("Theorem") == "C" and conditions(tab) == ["n is even", "n is odd"]
  copied = copy_unreadable(tab)
  expect text.contains(",{copied},") and copied.contains(`"B"`)

  open_from_menu(tab, "A")
  expect conditions(tab) == ["n is even", "n is odd"]
  tab.type("Reasoning for case 1", "Edited.")
  tab.reload()
  expect saved_titles(tab) == ["A", "C"] and tab.value("Reasoning for case 1") == "Edited."
  tab.set_clipboard("")
  expect warning(tab) == ["1 saved proof couldn’t be read."] and copy_unreadable(tab) == copied
}

test "what can't be read stays until it's discarded, even if that's all there is" {
  tab = tab_with_proofs(["A", "B"])
  reload_with(tab, damaged(damaged(stored(tab), "A"), "B"))
  expect saved_titles(tab) == [] and warning(tab) == ["2 saved proofs couldn’t be read."]
  expect copy_unreadable(tab).contains(`"A"`) and copy_unreadable(tab).contains(`"B"`)

  reload_with(tab, "not a shelf")
  tab.type("Theorem", "Deleted")
  open_from_menu(tab, "Delete this proof…")
  tab.click("Delete")
  tab.type("Theorem", "Kept")
  tab.click("Discard it…")
  tab.click("Cancel")
  tab.reload()
  expect copy_unreadable(tab) == "not a shelf"

  tab.click("Discard it…")
  tab.click("Discard")
  expect warning(tab) == []
  tab.reload()
  expect warning(tab) == [] and saved_titles(tab) == ["Kept"]
  expect tab.stored_keys(:local) == ["proofs"]
}

test "discarding takes only what was asked about, whatever another tab has done meanwhile" {
  tab = tab_with_proofs(["A", "B"])
  reload_with(tab, damaged(stored(tab), "A"))
  tab.click("Discard it…")
  other = open_tab("/")
  other.type("Reasoning for case 1", "Edited.")
  other.click("New proof")
  other.type("Theorem", "C")
  reload_with(other, damaged(stored(other), "B"))
  tab.click("Discard")
  tab.reload()
  expect saved_titles(tab) == ["C"] and warning(tab) == ["1 saved proof couldn’t be read."]
  expect copy_unreadable(tab).contains("Edited.")
}

test "proofs that an earlier version set aside come back, once" {
  tab = tab_with_proofs(["A", "B", "C"])
  tab.store(:local, "proofs.unread", damaged(stored(tab), "B"))
  reload_with(tab, `{"items":[]}`)
  expect saved_titles(tab) == ["C", "A"] and warning(tab) == ["1 saved proof couldn’t be read."]
  tab.click("Discard it…")
  tab.click("Discard")
  tab.reload()
  expect saved_titles(tab) == ["C", "A"] and warning(tab) == []
}

test "what was set aside stays there if it can't be saved" {
  tab = tab_with_proofs(["A"])
  tab.store(:local, "proofs.unread", "junk")
  tab.set_storage_full(true)
  tab.reload()
  expect tab.stored(:local, "proofs.unread") == "junk"
}

// Undo and Redo, by their keys and by their buttons.
import test_tabs { BrowserTab, css, open_tab }
import ./helpers { conditions, new_proof, open_from_menu, open_outline, verdict }
import ./rules/samples { outline }

with test_tabs

test "after “Add it”, the keys take back that case and then the mark, and leave the writing" {
  mod = each("ctrl", "meta")
  tab = new_proof(["n < 0"], theorem: "T")
  tab.type("Reasoning for case 1", "Then -n is positive.")
  tab.click("Mark case 1 proved")
  tab.click("Add the remaining case to the proof")

  for is_marked in [true, false] {
    tab.press("{mod}+z")
    expect conditions(tab) == ["n < 0"] and verdict(tab).first() == "Not yet."
    expect tab.value("Theorem") == "T"
      and tab.value("Reasoning for case 1") == "Then -n is positive."
    expect tab.is_checked("Mark case 1 proved") == is_marked
  }

  for _ in 0..2 { tab.press("{mod}+shift+z") }
  expect conditions(tab) == ["n < 0", "n ≥ 0"] and tab.is_checked("Mark case 1 proved")
}

test "the keys take back a case that was typed, and share their steps with the buttons" {
  tab = new_proof(["n < 0"], theorem: "T")
  tab.press("ctrl+z")
  expect conditions(tab) == [] and tab.value("Theorem") == "T"

  tab.press("ctrl+shift+z")
  tab.type("Reasoning for case 1", "one two")
  for button in ["Undo the last change", "Redo the change"] { tab.click(button) }
  tab.click("Reasoning for case 1")
  tab.press("ctrl+z")
  expect tab.value("Reasoning for case 1") == ""
  tab.press("ctrl+shift+z")
  expect tab.value("Reasoning for case 1") == "one two"
}

type Place =
  | theorem
  | reasoning
  | new_case
  | condition
  | assumption
  | map_value
  | map_axis
  | mark
  | handle
  | menu
  | help
  | question

fn Place.enter(self, tab: BrowserTab) {
  match self {
    :theorem => tab.focus("Theorem")
    :reasoning => tab.focus("Reasoning for case 1")
    :new_case => tab.click("Split case 1")
    :condition => tab.click("a < b")
    :assumption => tab.click("Change the assumption")
    :map_value => tab.type("Value of a", "7")
    :map_axis => tab.focus("Across")
    :mark => tab.focus("Mark case 1 proved")
    :handle => tab.focus("Move a < b")
    :menu => tab.click("Share")
    :help => tab.click("How it works")
    :question => open_from_menu(tab, "Delete this proof…")
  }
}

fn Place.leave(self, tab: BrowserTab) {
  if self is :new_case | :condition | :assumption | :menu | :help | :question {
    tab.press("escape")
  }
}

// The proof as it's saved, and the writing that's in its fields.
fn version(tab: BrowserTab) -> (Text?, Text, Text) {
  (tab.stored(:local, "proofs"), tab.value(css("#statement")), tab.value(css("#reasoning-1")))
}

data Move { is_back: Bool, key_at: Place? }

// Makes a few edits, and then expects each move to bring back just the version before or after.
fn expect_versions(moves: [Move]) {
  tab = open_outline(outline("c > 0\n  a < b\n  a = b"))
  var versions = [version(tab)].list()
  for edit_number in 0..4 {
    match edit_number {
      0 => tab.type("Theorem", "T")
      1 => tab.type("Reasoning for case 1", "one two")
      2 => tab.click("Mark case 1 proved")
      else => tab.click("Add the remaining case to the proof")
    }

    versions.push(version(tab))
  }

  var at = versions.size - 1
  for move in moves {
    button = if move.is_back { "Undo the last change" } else { "Redo the change" }
    move.key_at?.enter(tab)
    if move.key_at is not none {
      tab.press(if move.is_back { "ctrl+z" } else { "ctrl+shift+z" })
    } else if not tab.is_disabled(button) {
      tab.click(button)
    }

    move.key_at?.leave(tab)
    at = (if move.is_back { at - 1 } else { at + 1 }).clamp(0, versions.size - 1)
    expect version(tab) == versions[at]
  }
}

test "the keys go through every version and back, wherever the focus is" {
  set_time_limit(120s)
  place = each(Place.all)
  expect_versions(List.filled_by(10, at => Move { is_back: at < 5, key_at: place }))
}

test "any mix of keys and buttons brings back only the versions that there were" (
  moves: List<Move>,
) {
  set_time_limit(120s)
  expect_versions(moves[..min(moves.size, 8)])
}

test "in a condition that's being typed, the keys act on that typing first, and on nothing else" {
  (opener, field, start) =
    each(("Split case 1", "New case", ""), ("n < 0", "Condition of case 1", "n < 0"))
  tab = new_proof(["n < 0"], theorem: "T")
  tab.click("Close")
  tab.type("Reasoning for case 1", "Words.")
  tab.click(opener)
  tab.type(field, "n < -")
  for (keys, condition, reasoning) in [
    ("ctrl+z", start, "Words."),
    ("ctrl+shift+z", "n < -", "Words."),
    ("ctrl+z", start, "Words."),
    ("ctrl+z", start, ""),
    ("ctrl+shift+z", start, "Words."),
  ] {
    tab.press(keys)
    expect tab.value(field) == condition and tab.value("Reasoning for case 1") == reasoning
  }
}

test "a condition's typing can't be redone once the keys have gone on to the proof" {
  tab = new_proof([], theorem: "T")
  tab.click("Add an assumption")
  tab.type("Assumption", "n > 0")
  for (keys, theorem) in [
    ("ctrl+z", "T"),
    ("ctrl+z", ""),
    ("ctrl+shift+z", "T"),
    ("ctrl+shift+z", "T"),
  ] {
    tab.press(keys)
    expect tab.value("Assumption") == "" and tab.value("Theorem") == theorem
  }
}

test "Undo goes back 200 steps, and no further" {
  set_time_limit(120s)
  tab = new_proof(["n < 0"])
  for _ in 0..201 { tab.click("Mark case 1 proved") }
  for _ in 0..200 {
    expect not tab.is_disabled("Undo the last change")
    tab.click("Undo the last change")
  }

  expect tab.is_disabled("Undo the last change")
  expect conditions(tab) == ["n < 0"] and tab.is_checked("Mark case 1 proved")
}

test "a run of typing is one step of Undo" {
  tab = open_tab("/")
  tab.type("Reasoning for case 2.2", "Both are")
  tab.paste("Reasoning for case 2.2", " negative.")
  tab.type("Theorem", "Another claim.")
  tab.click("Undo the last change")
  expect tab.value("Theorem").starts_with("For all integers")
  expect tab.value("Reasoning for case 2.2") == "Both are negative."
  tab.press("ctrl+z")
  expect tab.value("Reasoning for case 2.2") == "" and tab.is_disabled("Undo the last change")
  tab.click("Redo the change")
  expect tab.value("Reasoning for case 2.2") == "Both are negative."
}

test "Undo brings back reasoning that was typed over" {
  tab = open_tab("/")
  tab.type("Reasoning for case 2.2", "Both are negative, so ab > 0.")
  tab.type("Reasoning for case 2.2", "x")
  tab.click("Undo the last change")
  expect tab.value("Reasoning for case 2.2") == "Both are negative, so ab > 0."
}

type Stroke = letter | backspace | replace_all

test "whatever was once in a field, Undo passes through a text that has it" (
  is_theorem: Bool,
  strokes: List<Stroke>,
) {
  set_time_limit(120s)
  tab = new_proof([])
  field = if is_theorem { "Theorem" } else { "Reasoning for the proof" }

  // No letter is typed twice, and each goes at the end.
  var written = List<Text>()
  for at, stroke in strokes[..min(strokes.size, 8)] {
    letter = "abcdefgh"[at..at + 1]
    match stroke {
      :letter => tab.press_in(field, letter)
      :backspace => tab.press_in(field, "backspace")
      :replace_all => tab.type(field, letter)
    }

    written.push(tab.value(field))
  }

  var recovered: List<Text> = [tab.value(field)]
  while not tab.is_disabled("Undo the last change") {
    tab.click("Undo the last change")
    recovered.push(tab.value(field))
  }

  expect written.all(text => recovered.any(it => it.starts_with(text)))
}

test "what Undo and Redo bring back is saved" {
  tab = open_tab("/")
  tab.click("Mark case 2.2 proved")
  tab.click("Mark case 1.1 proved")
  for keys in ["ctrl+z", "ctrl+z", "ctrl+shift+z"] { tab.press(keys) }
  tab.reload()
  expect tab.is_checked("Mark case 2.2 proved") and tab.is_checked("Mark case 1.1 proved")

  tab.click("Remove case 1")
  tab.click("Undo the last change")
  tab.reload()
  expect conditions(tab).size == 6
}

test "a removal can be undone, but the offer goes once something else has changed" {
  tab = open_tab("/")
  tab.click("Remove case 1")
  expect conditions(tab) == ["a < 0", "b > 0", "b < 0"]
  tab.click("Undo")
  expect tab.value("Reasoning for case 1") == "Here |a| = a."
  tab.click("Remove case 1")
  tab.click("Mark case 1.2 proved")
  expect not tab.is_visible("Undo")
}

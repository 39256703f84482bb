// Reads a stored shelf a proof at a time, so that damage to one costs no other.
import json { Json }
import ./shelves { Shelf, Shelved }

// A shelf whose proofs haven't been read yet.
data Unopened { items: List<json.RawJson>, unreadable: List<Text> = [] }
Unopened is Json

const punctuation = ascii_set("\{\}[],: \t\r\n")

pub fn read_shelf(text: Str) -> Shelf {
  // Text that has lost the word "items" would pass for an empty shelf.
  whole = json.decode_saved<Shelf>(text) catch _ { Shelf {} }
  var shelf = Shelf {}
  shelf.append_all(if whole.items.is_empty() { item_by_item(text) } else { whole })
  shelf
}

fn item_by_item(text: Str) -> Shelf {
  unopened = json.try_decode<Unopened>(text) else return searched(text)
  var shelf = Shelf { unreadable: unopened.unreadable }
  for raw in unopened.items {
    if json.try_decode<Shelved>(raw.text()) is some(item) {
      shelf.items.push(item)
      continue
    }

    // Brackets that are out of place can put one proof inside another.
    inside = searched(raw.text())
    if inside.items.is_empty() {
      shelf.unreadable.push(raw.text())
    } else {
      shelf.append_all(inside)
    }
  }

  shelf
}

// One lost quote or bracket spoils the JSON as a whole, so this looks for where each proof starts.
fn searched(text: Str) -> Shelf {
  (body, unreadable) = without_unreadable(text)
  var shelf = Shelf { unreadable }
  for stretch in stretches(body) {
    var rest = stretch
    if leading_proof(stretch) is some((item, size)) {
      shelf.items.push(item)
      rest = stretch[size..]
    }

    if not rest.replace(`"items"`, "").bytes.all(byte => punctuation.has(byte)) {
      shelf.unreadable.push(rest.strip_suffix(",") else rest)
    }
  }

  if shelf.items.is_empty() and shelf.unreadable.size <= 1 { return Shelf { unreadable: [text] } }
  shelf
}

// Takes the texts that were already unreadable off the end, if they're whole.
fn without_unreadable(text: Str) -> (Str, List<Text>) {
  (body, some(rest)) = text.cut_text(`"unreadable":`) else return (text, [])
  texts =
    json.try_decode<List<Text>>(rest.trim().strip_suffix("\}") else rest) else return (text, [])
  (body, texts)
}

// Cuts the text before each proof.
fn stretches(text: Str) -> List<Str> {
  var found = List<Str>(), start = 0
  for at, byte in text.bytes {
    if byte == '{' and starts_proof(text[at..]) {
      found.push(text[start..at])
      start = at
    }
  }

  found.push(text[start..])
  found
}

// Only a proof's id is in quotes. An author's words can't look like this, as their quotes are
// escaped.
fn starts_proof(text: Str) -> Bool {
  var rest = text
  for token in ["\{", `"id"`, ":", `"`] { rest = rest.trim().strip_prefix(token) else return false }
  true
}

// The proof that the text starts with, and its size in bytes. It's read strictly, or a stray
// bracket could have its cases skipped as fields that a proof doesn't have.
fn leading_proof(text: Str) -> (Shelved, Size)? {
  var size = text.size
  _ = json.parse(text) catch error { size = try error.offset }
  item = json.decode_strict<Shelved>(text.bytes[..size]) catch _ { return none }
  (item, size)
}

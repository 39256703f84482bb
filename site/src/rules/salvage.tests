import ./proofs { Proof }
import ./samples { outline }

// The words are ones that could be mistaken for the JSON around them.
fn shelved(id: Str) -> Shelved {
  root = outline("n > 0\n  n odd: So \"\}]\\ ✓\n  3 | n")
  Shelved { id, proof: Proof(`∎ {"id":"x"},"unreadable":[] {`, root) }
}

fn stored(item: Shelved) -> Text { json.encode_deep(item) }

fn shelf_text(items: [Text]) -> Text { "\{\"items\":[{items.join(",")}]\}" }

type Damage = erase(at: u16, count: u8) | insert(at: u16, Junk) | cut_off(at: u16)

table Junk | text: Str {
  quote    | `"`
  escape   | `\`
  open     | `{`
  close    | `}`
  end_list | `]`
  comma    | `,`
  digit    | `1`
  start    | `{"id":"`
}

fn damaged(text: Str, damages: [Damage]) -> Text {
  var chars = text.chars.list()
  for damage in damages {
    match damage {
      :erase(at, count) => {
        from = Int(at) % (chars.size + 1)
        chars.remove_range(from, min(from + count, chars.size))
      }
      :insert(at, junk) => {
        from = Int(at) % (chars.size + 1)
        chars = chars[..from] + junk.text.chars.list() + chars[from..]
      }
      :cut_off(at) => chars.truncate(Int(at) % (chars.size + 1))
    }
  }

  chars.map(char => "{char}").join("")
}

test "however some proofs are damaged, the others are read as they were" (
  first: List<Damage>,
  second: List<Damage>,
  third: List<Damage>,
) {
  damages = [first, second, third]
  items = [shelved("A"), shelved("B"), shelved("C")]
  texts = List.filled_by(3, at => damaged(stored(items[at]), damages[at]))
  shelf = read_shelf(shelf_text(texts))
  for at, item in items {
    if texts[at] == stored(item) { expect shelf.items.has(item) }
  }

  // The same comes back after a save, so what's unreadable doesn't grow or go.
  expect read_shelf(shelves.encode(shelf)) == shelf
}

test "a proof that's cut short is counted once, and its text is kept" (at: u16) {
  items = [shelved("A"), shelved("B"), shelved("C")]
  for broken in 0..3 {
    var texts = items.map(item => stored(item))
    stump: Text = texts[broken].first_bytes(4 + Int(at) % (texts[broken].size - 4))
    texts[broken] = stump
    shelf = read_shelf(shelf_text(texts))
    expect shelf.items == items.filter(item => item != items[broken])
    expect shelf.unreadable is [kept] and kept.contains(stump)
  }
}

test "each damaged proof is counted, whether or not the text is still JSON" {
  (a, b, c) = (stored(shelved("A")), stored(shelved("B")), stored(shelved("C")))
  twin = b.replace(`"id":2`, `"id":1`)
  named = c.replace(`"id":2`, `"id":"two"`)
  expect read_shelf(shelf_text([twin, named, "null", a]))
    == Shelf { items: [shelved("A")], unreadable: [twin, named, "null"] }

  unquoted = c.replace(`"root"`, `root"`)
  closed_early = b.replace(`"reasoning":"",`, `"reasoning":""},`)
  expect read_shelf(shelf_text([closed_early, unquoted, a]))
    == Shelf { items: [shelved("A")], unreadable: [closed_early, unquoted] }
}

test "if nothing can be read, all the text is kept" {
  text = each("junk", "null", `{"items":[`, `{"items":7}`, `{"items":[{"id":"A","pro`)
  expect read_shelf(text) == Shelf { unreadable: [text] }
}

test "more damage leaves what was unreadable as it was" {
  shelf = Shelf { items: [shelved("A"), shelved("B")], unreadable: [`{"id":"C",`] }
  text = shelves.encode(shelf).replace(`"A",`, `"A"`)
  expect read_shelf(text) == Shelf {
    items: [shelved("B")],
    unreadable: [`{"id":"C",`, stored(shelved("A")).replace(`"A",`, `"A"`)],
  }
}

test "proofs are found in text that's indented, cut short or wrongly nested" {
  (a, b) = (stored(shelved("A")), stored(shelved("B")))
  text =
    each(json.pretty(shelf_text([a, b])) + "]", "\{\"items\":[{a},{b}", shelf_text(["[{a},{b}]"]))
  expect read_shelf(text) == Shelf { items: [shelved("A"), shelved("B")] }
}

test "a proof that's given another's id doesn't take that one with it" {
  other = Shelved { id: "A", proof: Proof("Other", outline("n > 0")) }
  var shelf = read_shelf(shelf_text([stored(other), stored(shelved("A"))]))
  shelf.remove("A")
  expect shelf.items.map(item => item.proof) == [shelved("A").proof]
}

import ./samples { outline }

// The words are ones that could be mistaken for the JSON around them.
fn shelved(id: Str) -> Shelved {
  root = outline("n > 0\n  n odd: So \"\}]\\ ✓\n  3 | n")
  Shelved { id, proof: Proof(`∎ {"id":"x"},"unreadable":[] {`, root) }
}

fn stored(item: Shelved) -> Text { json.encode_deep(item) }

fn shelf_text(items: [Text]) -> Text { "\{\"items\":[{items.join(",")}]\}" }

type Damage = erase(at: u16, count: u8) | insert(at: u16, Junk) | cut_off(at: u16)

table Junk | text: Str {
  quote    | `"`
  escape   | `\`
  open     | `{`
  close    | `}`
  end_list | `]`
  comma    | `,`
  digit    | `1`
  start    | `{"id":"`
}

fn damaged(text: Str, damages: [Damage]) -> Text {
  var chars = text.chars.list()
  for damage in damages {
    match damage {
      :erase(at, count) => {
        from = Int(at) % (chars.size + 1)
        chars.remove_range(from, min(from + count, chars.size))
      }
      :insert(at, junk) => {
        from = Int(at) % (chars.size + 1)
        chars = chars[..from] + junk.text.chars.list() + chars[from..]
      }
      :cut_off(at) => chars.truncate(Int(at) % (chars.size + 1))
    }
  }

  chars.map(char => "{char}").join("")
}

test "however some proofs are damaged, the others are read as they were" (
  first: List<Damage>,
  second: List<Damage>,
  third: List<Damage>,
) {
  damages = [first, second, third]
  items = [shelved("A"), shelved("B"), shelved("C")]
  texts = List.filled_by(3, at => damaged(stored(items[at]), damages[at]))
  shelf = decode(shelf_text(texts)) else Shelf {}
  for at, item in items {
    if texts[at] == stored(item) { expect shelf.items.has(item) }
  }
}

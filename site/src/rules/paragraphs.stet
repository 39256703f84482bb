// The little that the page does with the text of reasoning. A reordering joins paragraphs, and
// Mirror puts a preface before them, which a reordering may take out again.
import ./swaps { Swap }
import ./tokens

pub fn joined(paragraphs: [Text]) -> Text {
  paragraphs.filter(text => not text.is_blank()).join("\n\n")
}

// Only whole paragraphs count, since "Lemma 12" is no copy of "Lemma 1".
pub fn has_whole(text: Str, part: Str) -> Bool { "\n\n{text}\n\n".contains("\n\n{part}\n\n") }

// Mirror's sentence. The page can't tell the variable a from the word "a", so the reader is asked
// to do the swapping.
fn preface(swap: Swap) -> Text { "Swap {swap.one} and {swap.other} in what follows." }

pub fn prefaced(reasoning: Str, swap: Swap) -> Text {
  if reasoning.is_empty() { preface(swap) } else { "{preface(swap)}\n\n{reasoning}" }
}

// A preface needn't be at the start, since a reordering or the author may have put words before it.
pub fn without_prefaces(reasoning: Str) -> Text {
  var kept = List<Text>()
  for paragraph in reasoning.split_text("\n\n") {
    rest = paragraph_without_prefaces(paragraph)
    if rest == paragraph { kept.push(rest) } else if not rest.is_blank() { kept.push(rest.trim()) }
  }

  kept.join("\n\n")
}

fn paragraph_without_prefaces(paragraph: Str) -> Text {
  var kept = "", rest = paragraph, is_new_word = true
  while rest.chars.first() is some(next) {
    if is_new_word and after_preface(rest) is some(after) {
      rest = after.trim_start()
    } else {
      kept.push_char(next)
      is_new_word = next.is_space()
      rest = rest[next.utf8_size()..]
    }
  }

  kept
}

fn after_preface(text: Str) -> Str? {
  letters = try text.strip_prefix("Swap ")
  one = try letters.chars.first()
  other = try letters.strip_prefix("{one} and ")?.chars.first()
  if not (tokens.is_letter(one) and tokens.is_letter(other)) { return none }
  text.strip_prefix(preface(Swap { one, other }))
}

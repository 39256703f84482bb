// Cuts a typed condition into tokens, and gives each one a single spelling.
import unicode

pub type Token = number(Int) | letter(Char) | word(Text)

// Something that's wrong with what was typed, in words that say how to mend it.
pub data Mistake { advice: Text }

pub fn refuse(advice: Str) -> never { fail Mistake { advice } }

// Longer spellings come before the ones that they begin with.
const spellings: List<(Text, Text)> = [
  ("<=", "≤"), ("⩽", "≤"), (">=", "≥"), ("⩾", "≥"), ("!=", "≠"), ("/=", "≠"), ("=/=", "≠"),
  ("<>", "≠"), ("!≡", "≢"), ("==", "="), ("+-", "±"), ("−", "-"),
  ("–", "-"), ("%", "mod"), ("&&", "and"), ("&", "and"), ("∧", "and"), ("||", "or"), ("∨", "or"),
  ("∣", "|"), ("!|", "∤"),
]

pub fn read(text: Str) -> List<Token> {
  var tokens = List<Token>(), at = 0
  while text[at..].chars.first() is some(first) {
    rest = text[at..]
    if spellings.first_where(((typed, _)) => rest.starts_with(typed)) is some((typed, meant)) {
      tokens.push(:word(meant))
      at += typed.size
    } else if first.is_digit() {
      run = run_of(rest, c => c.is_digit() or c == ',')
      tokens.append(numbers_in(run))
      at += run.size
    } else if is_letter(first) {
      word = run_of(rest, c => is_letter(c))
      tokens.push(if word.char_count() == 1 { :letter(first) } else { :word(word.lower_ascii()) })
      at += word.size
    } else {
      if not unicode.trim("{first}").is_empty() { tokens.push(:word("{first}")) }
      at += first.utf8_size()
    }
  }

  tokens
}

// Reads digits and commas, such as "7" or "1,2,3". "1,500" could be one number or two, so it's
// refused.
fn numbers_in(run: Str) -> List<Token> {
  parts = run.split(',').list()
  if could_be_one_number(parts.filter(digits => not digits.is_empty())) {
    fail Mistake {
      advice: "Leave the commas out of a number, as in 1000. In a list, put a space after each one.",
    }
  }

  var tokens = List<Token>()
  for at, digits in parts {
    if at > 0 { tokens.push(:word(",")) }
    if not digits.is_empty() { tokens.push(:number(digits.to_int() else Int.max_value())) }
  }

  tokens
}

// In India, a hundred thousand is written 1,00,000.
fn could_be_one_number(groups: [Str]) -> Bool {
  [first, .., last] = groups else return false
  first.size <= 3
    and not first.starts_with("0")
    and last.size == 3
    and (groups[1..].all(it => it.size == 3) or groups[1..].any(it => it.starts_with("0")))
}

pub fn is_letter(c: Char) -> Bool { c is 'a'..='z' | 'A'..='Z' | 'α'..='ω' }

fn run_of(text: Str, belongs: fn(Char) -> Bool) -> Str {
  var size = 0
  for c in text.chars {
    if not belongs(c) { break }
    size += c.utf8_size()
  }

  text[..size]
}

pub fn Token.spelling(self) -> Text {
  match self {
    :number(value) => "{value}"
    :letter(letter) => "{letter}"
    :word(word) => word
  }
}

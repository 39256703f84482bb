// Typesets the page's own notation.
import ../rules/conditions { Condition }
import ../rules/notation
import ../rules/tokens

// In that notation every word of one letter is a variable, so it's set in italics.
pub view Math(text: Str) {
  <span class="math">
    for at, word in text.split(' ').list() key at {
      if at > 0 { " " }
      <Word word={word}/>
    }
  </span>
}

view Word(word: Str) {
  letters = word.chars.list().filter(c => tokens.is_letter(c))

  if letters is [letter] {
    (before, after) = word.cut_text("{letter}")
    {before}
    <var>"{letter}"</var>
    {after else ""}
  } else {
    {word}
  }
}

pub view Formula(condition: Condition) { <Math text={notation.condition(condition)}/> }

// Lists conditions that all hold, with a semicolon between them since each may have its own "or".
pub view Formulas(conditions: [Condition]) {
  for at, condition in conditions key at {
    if at > 0 { "; " }
    <Formula condition={condition}/>
  }
}

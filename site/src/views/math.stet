// Typesets the page's own notation.
import ../rules/conditions { Condition }
import ../rules/notation
import ../rules/tokens

// In that notation every word of one letter is a variable, so it's set in italics.
pub view Math(text: Str) {
  <span class="math">
    for at, word in text.split(' ').list() key at {
      bare = word.strip_prefix("(") else word
      if at > 0 { " " }
      if bare.chars.first() is some(letter)
          and bare.char_count() == 1
          and tokens.is_letter(letter) {
        if bare != word { "(" }
        <var>{bare}</var>
      } else {
        {word}
      }
    }
  </span>
}

pub view Formula(condition: Condition) { <Math text={notation.condition(condition)}/> }

// Lists conditions that all hold, with a semicolon between them since each may have its own "or".
pub view Formulas(conditions: [Condition]) {
  for at, condition in conditions key at {
    if at > 0 { "; " }
    <Formula condition={condition}/>
  }
}

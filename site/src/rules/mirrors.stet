// Copies a case, with two variables swapped.
import ./cases { Case, lands }
import ./conditions { Condition, Point }
import ./marks
import ./reports { admits }
import ./swaps { Swap, exchanged }

// `above` has the conditions that the case inherits, and `root` is the whole outline. The copy and
// its cases are given ids from `first_id` up.
pub fn mirror(original: Case, swap: Swap, above: [Condition], root: Case, first_id: Int) -> Case {
  var image = marks.unmarked_where_new(swapped(original, swap), above, root)
  if original.has_reasoning() { image.reasoning = prefaced(original.reasoning, swap) }
  image.id = first_id
  var next_id = first_id + 1
  image.renumber_below(edit next_id)
  image
}

fn swapped(case: Case, swap: Swap) -> Case {
  cases = case.cases.map(child => swapped(child, swap))
  Case { ..case, condition: swap.of_condition(case.condition), cases }
}

// The page can't tell the variable a from the word "a", so the reader is asked to do the swapping.
fn prefaced(reasoning: Str, swap: Swap) -> Text {
  preface = "Swap {swap.one} and {swap.other} in what follows."
  if reasoning.is_empty() { preface } else { "{preface}\n\n{reasoning}" }
}

// Copies a case, with two variables swapped.
import ./cases { Case, lands }
import ./conditions { Condition, Point, admits }
import ./marks
import ./paragraphs
import ./swaps { Swap, are_exchanged }

// The image has the original's cases in the same order, and each has the exchanged integers. Below
// the top, the reasoning is the same. Some marks may have gone.
pub spec fn is_mirror(original: Case, image: Case, swap: Swap) -> Bool {
  (every point: Point {
    every exchanged: Point {
      if are_exchanged(point, exchanged, swap) {
        image.condition.holds(point) == original.condition.holds(exchanged)
      }
    }
  })
    and (original.is_marked or not image.is_marked)
    and image.cases.size == original.cases.size
    and every at in 0..original.cases.size {
      image.cases[at].reasoning == original.cases[at].reasoning
        and is_mirror(original.cases[at], image.cases[at], swap)
    }
}

// `above` has the conditions that the case inherits, and `root` is the whole outline. The copy and
// its cases are given ids from `first_id` up.
pub fn mirror(original: Case, swap: Swap, above: [Condition], root: Case, first_id: Int) -> Case {
  claim is_mirror(original, result, swap) and result.reasoning.ends_with(original.reasoning)

  // The harm to rule out is that a copied mark proves integers that nobody has vouched for.
  claim every point: Point {
    if admits(above, point) and lands(result, point, true) { lands(root, point, true) }
  }

  var next_id = first_id
  var marked = swapped(original, swap, edit next_id)
  if original.has_reasoning() {
    marked.reasoning = paragraphs.prefaced(original.reasoning, swap)
  }

  image = marks.unmarked_where_new(marked, above, root)
  proof stays_a_mirror(original, marked, image, swap)
  image
}

fn swapped(case: Case, swap: Swap, edit next_id: Int) -> Case {
  claim is_mirror(case, result, swap) and result.reasoning == case.reasoning

  id = next_id
  next_id += 1
  var cases = List<Case>()
  for child in case.cases { cases.push(swapped(child, swap, edit next_id)) }

  Case { ..case, id, condition: swap.of_condition(case.condition), cases }
}

proof fn stays_a_mirror(original: Case, marked: Case, image: Case, swap: Swap) {
  require is_mirror(original, marked, swap),
    marks.only_unmarks(marked, image),
    image.condition == marked.condition
  claim is_mirror(original, image, swap)

  prove every at in 0..original.cases.size {
    is_mirror(original.cases[at], image.cases[at], swap)
  } by {
    stays_a_mirror(original.cases[at], marked.cases[at], image.cases[at], swap)
  }
}

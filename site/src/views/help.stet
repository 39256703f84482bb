// How to use the page, and how to type a condition.
import icons { Icon }
import widgets/dialog

const spellings: List<(Text, List<Text>)> = [
  ("Comparisons", ["n < 0", "n >= 2", "n != 1", "0 < n <= 9", "n = 1, 2, 3", "n is positive"]),
  ("Remainders", ["n is odd", "n mod 3 = 1", "n = 1, 5 (mod 6)", "3 | n", "n mod 4 != 0"]),
  ("Two variables", ["a < b", "a >= b + 2", "a - b = 1", "a + b >= 0", "0 < a <= b <= c"]),
  ("Their remainders", ["a + b is even", "3 | a - b", "(a + b) mod 4 = 1", "a = b (mod 3)"]),
  ("Together", ["a > 0 and b is even", "a = 0 or b = 0", "(a < 0 or b < 0) and c is odd"]),
]

pub view Help() {
  var is_open = false

  <button
    class="ghost icon"
    aria-label="How it works"
    data-tip="How it works"
    on.click={@is_open = true}
  >
    <Icon name={icons.circle_question_mark}/>
  </button>
  if @is_open {
    <dialog.Dialog class="help" aria-label="How it works" on.close={@is_open = false}>
      // With the focus on Done, a help that's taller than the window would open at its end.
      <h2 tabindex="-1" autofocus>"How it works"</h2>
      <ol>
        <li>
          "Split the proof into cases, and split those again if you need to. Each case inherits the conditions above it."
        </li>
        <li>
          "The page considers all the integers, and not just those on the map. If your cases miss any, it names some, and drafts the remaining case unless that’s too intricate."
        </li>
        <li>
          "Write your reasoning under each case, and mark it proved. That’s your word, since the page never checks your reasoning."
        </li>
        <li>
          "A parent is complete when its cases cover it and each possible one is marked or complete. Overlaps are pointed out, but do no harm."
        </li>
      </ol>
      <h3>"Mirroring a case"</h3>
      <p>
        "Mirror adds a copy of a case and all below it, with two variables swapped in their conditions, so a < b gives b < a. What the case inherits isn’t swapped. Reasoning is copied word for word, after a line that says what to swap. A mark is copied only where the integers already count as proved."
      </p>
      <h3>"Typing a condition"</h3>
      <p>
        "Any single letter is an integer variable. A comparison or a remainder can have two, added or subtracted, but not multiplied. A remainder is never negative, so −1 mod 3 is 2."
      </p>
      <dl>
        for (kind, samples) in spellings key kind {
          <dt>{kind}</dt>
          <dd>
            for sample in samples { <code>{sample}</code> }
          </dd>
        }
      </dl>
      <footer><button class="primary" on.click={@is_open = false}>"Done"</button></footer>
    </dialog.Dialog>
  }
}

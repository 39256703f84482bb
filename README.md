# Have All Cases Been Covered

An outline for proofs by cases. It finds gaps, overlaps and impossible branches, and names actual integers that your argument has missed. It's a web page with no server, written in Stet, whose pages are experimental.

    stet run --watch    # serves it at http://127.0.0.1:8080, and needs Node 22.15 or later
    stet release        # writes the site to site/dist

## Using it

- **Split** the proof into cases, and split those again. Type conditions such as `n < 0`, `0 < n <= 9`, `n is odd`, `n mod 3 = 1` or `3 | n`, joined by `and` and `or`. Any single letter is an integer variable. Click a condition to change it.
- **Relate** two variables by their sum or difference, as in `a < b`, `a ≥ b + 2`, `0 < a ≤ b ≤ c`, `a + b is even` or `a ≡ b (mod 3)`. Each comparison or remainder has one or two variables, each once, so `2a < b`, `ab > 0` and `a + b < c` are refused. With two or three variables, the ready-made splits also compare each pair.
- **Congruences** aren't guessed at. A chain that mixes `=` with `≡`, such as `a = b ≡ 1 (mod 2)`, is refused, so write two facts joined by `and`. A `≡` or `≢` that has no modulus is refused, as in `n ≡ 1 or n ≡ 2 (mod 3)`, so give each its own. A chain or a list of remainders shares one modulus, as in `a ≡ b ≡ 1 (mod 2)` or `n ≡ 1 or 2 (mod 3)`.
- **Write** your reasoning under each case, and mark it proved.
- Where integers are missed, the page shows some, which vary over all the proof's variables, and drafts the remaining case. **Add it** takes the draft, and closes the form for a new case unless you've typed in it. **Trim** ends an overlap.
- **Consider b first** rebuilds the splits with the facts about b alone on top, so a variable that has none isn't offered. A fact that ties b to another variable stays below, and goes only where it's impossible or says nothing new. If there's a choice, it's under **Reorder**.
- **Mirror** adds a copy of a case directly after it, with two of the proof's variables swapped in its condition and in all those below it, but not in what it inherits. At least one of the two is in the case's own condition, and if several pairs qualify, you choose. Reasoning is copied word for word, and if there's any, the copy begins with "Swap a and b in what follows." A mark is copied only where the integers already count as proved, so you mark any new ones yourself. From then on the copy is an ordinary case.
- The **map** colors each integer by its case. Pick a square to follow it through the outline.

Proofs are saved in the browser. You can share one as a link, copy it as text or print it. **Undo** takes back a run of typing as one step, and a new step begins when you start to erase. It goes back up to 200 steps. Opening another proof ends Undo.

Ctrl+Z does what the Undo button does, and Ctrl+Shift+Z what Redo does, wherever the focus is. So do Cmd on a Mac, and the Undo and Redo in the browser's own menus. But in a condition that you've typed and not yet submitted, Ctrl+Z first takes back just that typing, and Ctrl+Shift+Z straight afterward brings it back.

If the stored text of some proofs is damaged, the others still open. The page says how many couldn't be read, and keeps their text for you to copy until you discard it.

## The rules that it keeps

Integers *count as proved* if they reach at least one marked case. Where cases overlap, the same integers may also reach an unmarked case, or a gap.

These are proved of what the page finds:

- Every reported gap comes with integers that satisfy the parent, with all that it inherits, and none of its children.
- A parent is complete only when its cases cover it, and each possible one is marked proved or is complete itself. So trying small integers, or a search that's given up on, never makes one complete.
- Unless a case is shown as undecided, it's called impossible exactly when no integers reach it, and any gap among its cases is reported.
- So is any overlap, with integers that both cases cover. But a case that has a gap may say that it's too intricate to check for overlaps.
- The verdict is true of the outline:
  - "Yes, all covered": there's no gap at any depth. All the integers that the theorem allows reach a marked case, and none an unmarked one.
  - "Covered, but not finished": there's no gap, but some integers reach an unmarked case.
  - "Not yet": there's a gap.
  - "No cases yet": the proof isn't split.
  - "Nothing to prove": no integers satisfy the theorem's assumption.
  - "Can't tell" promises nothing.
- Two outlines that differ only in how their conditions are worded get the same verdict, unless one gets "Can't tell". Each case has the same status in both, unless it or a case below it is undecided. But rewording a condition is an edit, and if it's too intricate to work out, it can cost marks and so change the verdict.
- Integers that you pick on the map end in a gap exactly when they're in one. Which case the map names is only tested.
- Of the integers that the parent allows, a drafted case covers exactly those that its siblings miss, and a trim takes out exactly those that the other case covers. Neither has over 50 alternatives.

These are proved of edits:

- An edit changes nothing outside the case that it's made in. A move, a removal or a mirror is made in the case's parent. A new condition or a reordering takes account of all that the case inherits.
- Only marking a case makes more integers count as proved. Another edit can still bring the verdict to "Yes", as removing an unmarked overlap may, but only if all the integers that the theorem now allows counted as proved already.
- When a condition changes, any case that gains integers loses its mark, and nothing else changes but marks. Giving a case the condition that it already has changes nothing.
- The notice says that cases gained integers only if each one that lost its mark did.
- Mirroring puts one copy directly after the original. It leaves the original, its siblings and all below them as they were.
- The copy has the same cases below it, in the same order and with the same reasoning. Its own reasoning ends with the original's. No case in it is marked unless its original is.
- Integers satisfy a copied condition exactly when, with the two values exchanged, they satisfy the one that it was copied from.
- If a reordering closes a gap in the reordered case, its notice says so, or says that the page couldn't tell. Any integers that it names have left a gap there, and another case already had them.

These are proved of sharing and saving:

- The copied text ends by saying that the reasoning wasn't checked.
- Saving or deleting one proof leaves the others in the list, and the text of any that couldn't be read. Discarding that text leaves every proof.
- Unreadable text is discarded only after a yes to a question.
- A proof is saved only after the page has waited to draw it. So an edit or a link that hangs the page for good isn't saved, but one that's just slow is, and slows the next visit too.

These are checked on every reordering, and one that fails is refused. The check itself is proved:

- The same integers reach a marked case as before, and the same integers reach an unmarked one, anywhere in the proof.
- No integers fall into a gap that weren't in one. A gap closes only for integers that another case has too.
- So the verdict stays the same, or goes from "Not yet" to "Covered, but not finished" or "Yes, all covered". It ends as "Yes" only if all the integers already reached a marked case, and none an unmarked one. Nothing is promised if it's "Can't tell" before or after.
- On their way down to a case that isn't split, integers pass the same reasoning as before, in the same order. Only the reordered case's own reasoning may gain words, at its end. Integers that end in a gap may pass less, since a gap can move up past a case.

An outline's limits on size and depth, and that no two cases share an id, are checked at each edit, and when a link or a saved proof is read.

The proofs stop here:

- They're about each condition as the page read it, which it shows after "Reads as". Reading what you type is only tested, so check that line.
- They're about integers that fit in 64 bits, which reach far past any constant that the page accepts.
- They don't say how long the page takes, or that it finishes. Nor do they say that an edit is accepted, or that the verdict isn't "Can't tell".
- They cover the answers that the code in site/src/rules/ works out. Drawing those answers, the controls, Undo and the browser's storage are only tested. Undo isn't an edit, and brings back an earlier proof, marks and all.
- The two rules on when text is discarded and when a proof is saved do cover the whole page, but rest on Stet's experimental model of a page.

These are only tested:

- The page never claims to have checked the written reasoning. The verdict says that it hasn't, on a wide screen, on a phone and with the print styles, and so does the help. Printing is tested in Chromium, without page breaks.
- The page's findings and verdict are those of the open proof. The tests check that after every event, and compare the gaps, drafts and verdict that are drawn with trying every point in a small square.
- Ordinary outlines do get a verdict, and can be edited and reordered. Lists of 200 values, ranges or remainders are tested against a generous time limit, and take about a second in Chromium.
- The search among related variables gets an answer within the limits below. It's compared with trying every point of a box, for five variables, and for three with remainders. In Chromium, the 24 orderings of four variables open in about half a second, and the 120 of five in about one.
- Missed integers vary over all the proof's variables.
- A split is undecided only if it misses none of the small integers that are listed below.
- Undo and Redo, by key or by button, bring back only versions of the proof that you had. The keys are tried in each kind of field, in a menu and in the dialogs.
- No saved proof is lost or hidden because another is damaged, even if the stored text is no longer JSON.
- Sums, differences, comparisons and remainders have their usual meaning, which all the proofs take as their definition.
- When a condition changes, the cases that gain no integers keep their marks. If that's too intricate to work out, they may lose them, and the notice says that the page couldn't tell. Saving a condition's text unchanged is no edit.
- Typed conditions are read as they're meant, so `a < b`, `b > a` and `a + 1 ≤ b` have the same integers. Such a rewording doesn't change which cases are undecided either. `≡` is never read as "equals", and an `=` in a chain with `≡` is never read as a congruence.
- Old proofs and links are read as they were, and conditions are written out with the same meaning, in a form that can be typed back in. Drafts are neatly worded.
- Reordering puts the chosen variable's own facts first, keeps its ties below, and loses no reasoning that was written in a case that it drops, apart from Mirror's sentence, which never moves up.
- Mirror offers the right pairs, and puts "Swap a and b in what follows." just where it should. The copy keeps each mark whose integers were already proved, unless that's too intricate to work out. In Chromium, mirroring a case with 149 below it takes under half a second.
- Each notice is worked out for the case that was changed, with all that it inherits, and is worded to match.
- A gap does get a draft within the limits below, or is given up on in time. That's timed in Chromium, and the test allows three times as long, for a busy machine.
- Each control asks for the right edit, and each draft or trim is given all that its case inherits. All that's drawn, including the map, is right. So are Undo, saving, links and the rest of the copied text. A copied link has the page's whole address, and is opened in a new browser for a site in a folder, at the top of its host and on a port.

## Where the brief was silent

- A case that's split has no mark of its own, and counts as proved once it's complete. Splitting a marked case takes its mark away. Changing the theorem's words or the reasoning doesn't.
- An overlap is pointed out, but doesn't keep a parent from being complete. An impossible case needs no mark.
- A remainder is never negative, so −1 mod 3 is 2.
- The page writes `a − b < 0` as `a < b`, `a + 1 ≤ b` as `b ≥ a + 1`, `a ≤ b and a ≥ b` as `a = b`, and `a − b is even` as `a ≡ b (mod 2)`. It reads `a + b mod 4` as `(a + b) mod 4`, and `a = b mod 3` as a congruence.
- `%` is read as `mod` is, so `r = n % 3` is the congruence `r ≡ n (mod 3)`.
- A comma before `and` or `or` groups nothing, and `and` binds more tightly. So `n < 0 or n > 0, and n is even` is `n < 0 or (n > 0 and n is even)`.
- A gap shows up to three examples. The last varies what the first two haven't, as far as one example can, and variables that the split doesn't mention are 0, 1 and −1. There may be fewer once a value is past a billion.
- Reordering may copy a case, with its reasoning and its mark, and folds a parent's reasoning into its cases when that parent goes. Impossible cases are dropped, and so is a parent whose cases all are. What was written in them moves up, unless another case has the same words. But "Swap a and b in what follows." goes with its case, whatever the two letters, and wherever it stands in that case's reasoning. A case isn't kept just for the words on a way that ends in a gap. A tie that says nothing new stays if it's all that a case has left, and the case has siblings.
- Reordering may close a gap, and its notice then says so, or that the page couldn't tell. Say that `a = 0` has a gap, and its sibling `a ≥ 0` has none. Once `b` comes first, those integers may be left in just the case that covers them. So "Not yet" can become "Yes, all covered", which is true of the new outline. A reordering is refused if it's too intricate to check, if it would tell over 1,000 sets of values apart, or if it would leave the parent with no cases.
- A mirrored case would bring its marks with it, but only marking may make integers count as proved, and that rule comes first. So a case in the copy keeps its mark just if all the integers that reach it already reached a marked case, anywhere in the proof. The mirror of `a = b` stays marked, and that of `a < b` doesn't, unless `a > b` was proved too. A mark may also go if that's too intricate to work out. A notice says how many marks weren't copied.
- In a mirrored case, a sum has its letters in alphabetical order, so `a + b ≥ 0` stays as it is. Reasoning that's only spaces doesn't count as any. The pair is named without regard to capitals, as in "Swap a and B".
- Unknown fields in a saved proof don't count as damage. But where other damage has spoiled the JSON around it, such a proof is kept as unreadable, since a stray bracket looks the same. A version of the page from before relations finds a proof that has one unreadable, and keeps its text.
- If damage takes away the start of a proof, and the one before it is damaged too, they may be counted as one. Proofs that an earlier version set aside under `proofs.unread` go back on the end of the list.
- Constants go up to a billion, and divisors up to 1,000. That goes for what a comparison's constants add up to as well. `n = 1,500` is refused, since it could be one number or two.
- An outline has up to 300 cases, nested 8 deep. A condition has up to 1,000 alternatives, or 32 where brackets have to be multiplied out.
- A case is undecided, and never complete, if it needs one variable's divisors to have a common multiple over 50,000, or a set of integers in over 1,000 pieces. But first the page tries small integers, and any that are missed make a gap. Counting inherited variables, it tries −100 to 100 for one, and every combination from −20 to 20 for two, −6 to 6 for three, −3 to 3 for four, and −1 to 1 for five to seven. Any after the seventh, in alphabetical order, stay at 0.
- Within those limits, an outline gets a verdict whatever its constants, if it relates up to five variables and has no remainders, or up to three with divisors whose common multiple is at most 12. That counts just the variables that a chain of relations ties together, in a case and all that it inherits. Past that, a search is given up after 3,000 tries, each of one remainder or one side of a `≠`. It's given up at once with over 12 such variables, or a common multiple over 50,000. The case is then undecided, unless small integers show a gap. So `a ≡ b (mod 50) and a + b is odd` is found impossible, but with 100 it's undecided.
- A gap has no draft if the page can't word it in 50 alternatives, if it's in over 500 pieces, or if it was found only by trying small integers. It still shows missed integers, and says that the remaining case is too intricate to draft.
- Work on a draft also stops after 100 million steps, each about as much as one comparison. A gap that's been found to be in 50 pieces or fewer is then drafted piece by piece, less neatly, and any other has no draft. So giving up on a draft takes about a second, and three at worst. That's for each gap, and doesn't count finding the verdict. An overlap has no **Trim** past the same limits.

## The code

site/src/rules/ has no vars or views. Read conditions, search, regions, reports and answers there, in that order, and then changes, proofs and notices for the edits. swaps and mirrors make a mirrored case, and marks decides which marks an edit leaves. relations, bounds and grids are the search among related variables. budgets counts the steps that a draft takes. shelves and salvage keep the saved proofs. site/src/state/ has the open proof and the map's state, and site/src/views/ draws them. `stet prove --thorough` and `stet test --thorough --scripts` check it all. The scripts in test/ need `chromium` on the PATH, or in CHROME_PATH.

The page uses Stet's look, icons, menus, dialogs, toasts, tooltips, shortcuts, extra/sortable and extra/undo. It leaves out these:

- extra/tree_view, whose rows are labels to select, while a case has fields to write in and findings after its children.
- extra/data_table, since the map is a picture and has no records to sort or filter.
- filters, whose conditions have no remainders or mathematical notation.
- extra/panes, since the page scrolls as one document, and the map has a fixed size.

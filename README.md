# Have All Cases Been Covered

This web page helps a student to write a proof by cases without losing one. You outline the cases as conditions on a few integer variables, and write your reasoning under each. The page finds gaps, overlaps and impossible cases, and names actual integers that your argument has missed. It never checks the reasoning itself.

The page has no server, and is written in Stet, whose pages are experimental. To start it, you need Node 22.15 or later. Run this, and open http://127.0.0.1:8080.

    stet run --watch

To put it on a host, run `stet release`, which writes the site to site/dist.

## A first proof

Let's prove that n² ≥ n for every integer n.

1. The page opens on an example. Choose **New proof**, and type `n² ≥ n for every integer n.` as the theorem.
2. In the field **New case**, type `n < 0` and press Enter. Then type `n > 1` and press Enter.
3. The verdict is "Not yet". Under the two cases, the page shows the missed integers `n = 0` and `n = 1`, and drafts the remaining case, which is `n = 0 or n = 1`.
4. Choose **Add it**, and the draft becomes case 3. Nothing is missed now, so the verdict is "Covered, but not finished".
5. Write your reasoning under each case: `Then n² > 0 > n.` under the first, `Then n² = n · n > n.` under the second, and `Then n² = n.` under the third.
6. Tick **Mark proved** on all three. The verdict is "Yes, all covered".

From here you can **Split** any case into cases of its own, which inherit its condition, or click a condition to change it. The map colors each integer by its case, and you can pick a square to follow it through the outline.

## What's proved, and what's only tested

A mark is your word that a case is proved. Integers *count as proved* if they reach at least one marked case. Where cases overlap, the same integers may also reach an unmarked case, or a gap.

[Mirror](#mirror), [Reordering](#reordering) and [Undo](#undo) say for themselves how their rules are checked.

### Proved of what the page finds

- Every reported gap comes with integers that satisfy the parent, with all that it inherits, and none of its children.
- A parent is complete only when its cases cover it, and each possible one is marked proved or is complete itself. So trying small integers, or a search that's given up on, never makes one complete.
- Unless a case is shown as undecided, it's called impossible exactly when no integers reach it, and any gap among its cases is reported.
- So is any overlap, with integers that both cases cover. But a case that has a gap may say that it's too intricate to check for overlaps.
- The verdict is true of the outline:
  - "Yes, all covered": there's no gap at any depth. All the integers that the theorem allows reach a marked case, and none an unmarked one.
  - "Covered, but not finished": there's no gap, but some integers reach an unmarked case.
  - "Not yet": there's a gap.
  - "No cases yet": the proof isn't split.
  - "Nothing to prove": no integers satisfy the theorem's assumption.
  - "Can't tell" promises nothing.
- Two outlines that differ only in how their conditions are worded get the same verdict, unless one gets "Can't tell". Each case has the same status in both, unless it or a case below it is undecided. But rewording a condition is an edit, which [can cost marks](#cases-and-marks) and so change the verdict.
- Integers that you pick on the map end in a gap exactly when they're in one.
- Of the integers that the parent allows, a drafted case covers exactly those that its siblings miss, and a trim takes out exactly those that the other case covers.

### Proved of edits

- An edit changes nothing outside the case that it's made in. A move, a removal or a mirror is made in the case's parent. A new condition or a reordering takes account of all that the case inherits.
- Only marking a case makes more integers count as proved. Another edit can still bring the verdict to "Yes", as removing an unmarked overlap may, but only if all the integers that the theorem now allows counted as proved already.
- When a condition changes, any case that gains integers loses its mark, and nothing else changes but marks. The notice says that cases gained integers only if each one that lost its mark did. Giving a case the condition that it already has changes nothing.

### Proved of saving and sharing

- The copied text ends by saying that the reasoning wasn't checked.
- Saving or deleting one proof leaves the others in the list, and the text of any that couldn't be read. Discarding that text leaves every proof.
- Unreadable text is discarded only after a yes to a question.
- A proof is saved only after the page has waited to draw it. So an edit or a link that hangs the page for good isn't saved, but one that's just slow is, and slows the next visit too.

### Where the proofs stop

- They're about each condition as the page read it, which it shows after "Reads as". Reading what you type is only tested, so check that line.
- They're about integers that fit in 64 bits, which reach far past any constant that the page accepts.
- They don't say how long the page takes, or that it finishes. Nor do they say that an edit is accepted, or that the verdict isn't "Can't tell".
- They cover what the code in site/src/rules/ works out, and not the drawing of it, the controls or the browser's storage. The two on when text is discarded and when a proof is saved do cover the whole page, but rest on Stet's experimental model of a page.

### Only tested

Any rule in this file that isn't called proved or checked is only tested. These are the main ones.

- The page never claims to have checked the written reasoning. The verdict says that it hasn't, on a wide screen, on a phone and with the print styles, and so does the help. Printing is tested in Chromium, without page breaks.
- Sums, differences, comparisons and remainders have their usual meaning, which all the proofs take as their definition.
- Typed conditions are read as they're meant, so `a < b`, `b > a` and `a + 1 ≤ b` have the same integers. Such a rewording doesn't change which cases are undecided either.
- Conditions are written out with the same meaning, in a form that can be typed back in, and drafts are neatly worded.
- The page's findings and verdict are those of the open proof. The tests check that after every event, and compare the gaps, drafts and verdict that are drawn with trying every point in a small square.
- Each control asks for the right edit. Each notice, draft or trim is worked out for the right case, with all that it inherits, and each notice is worded to match.
- All that's drawn is right, including the map and the case that it names. So are saving, links and the rest of the copied text.
- Ordinary outlines do get a verdict and drafts, and can be edited and reordered. The search among related variables is compared with trying every point of a box, for five variables, and for three with remainders.

## Limits

**An outline** has up to 300 cases, nested 8 deep. That's checked at each edit, and when a link or a saved proof is read, and so is that no two cases share an id.

**A condition** has up to 1,000 alternatives, or 32 where brackets have to be multiplied out. Divisors go up to 1,000, and constants up to a billion. That goes for what a comparison's constants add up to as well.

**A case is undecided,** and never complete, if it needs one variable's divisors to have a common multiple over 50,000, a set of integers in over 1,000 pieces, or a search that's given up on.

- Within the first two limits, an outline gets a verdict whatever its constants, if it relates up to five variables and has no remainders, or up to three with divisors whose common multiple is at most 12. That counts just the variables that a chain of relations ties together, in a case and all that it inherits.
- Past that, a search is given up after 3,000 tries, each of one remainder or one side of a `≠`. It's given up at once with over 12 such variables, or a common multiple over 50,000. So `a ≡ b (mod 50) and a + b is odd` is found impossible, but with 100 it's undecided.
- Before it calls a split undecided, the page tries small integers, and any that are missed make a gap. Counting inherited variables, it tries −100 to 100 for one, and every combination from −20 to 20 for two, −6 to 6 for three, −3 to 3 for four, and −1 to 1 for five to seven. Any after the seventh, in alphabetical order, stay at 0.

**A draft or a trim** has at most 50 alternatives, which is proved. Within the limits below, a gap does get a draft. One that has none still shows missed integers, and says that the remaining case is too intricate to draft. An overlap past the same limits has no **Trim**.

- A gap has no draft if the page can't word it in 50 alternatives, if it's in over 500 pieces, or if it was found only by trying small integers.
- Work on a draft stops after 100 million steps, each about as much as one comparison. A gap that's been found to be in 50 pieces or fewer is then drafted piece by piece, less neatly, and any other has no draft.
- So giving up on a draft takes about a second, and three at worst. That's for each gap, and doesn't count finding the verdict. It's timed in Chromium, and the test allows three times as long, for a busy machine.

**A reordering** is refused if it's too intricate to check, if it would tell over 1,000 sets of values apart, or if it would leave the parent with no cases.

**Undo** goes back up to 200 steps.

**Other work** has no limit on its time, but long outlines are tested against a generous one. In Chromium, lists of 200 values, ranges or remainders take about a second, and so do the 120 orderings of five variables. The 24 orderings of four open in about half a second, and mirroring a case with 149 below it takes less.

## The rules

### Conditions

- Type conditions such as `n < 0`, `0 < n <= 9`, `n is odd`, `n mod 3 = 1` or `3 | n`, joined by `and` and `or`. Any single letter is an integer variable.
- Relate two variables by their sum or difference, as in `a < b`, `a ≥ b + 2`, `0 < a ≤ b ≤ c`, `a + b is even` or `a ≡ b (mod 3)`. Each comparison or remainder has one or two variables, each once, so `2a < b`, `ab > 0` and `a + b < c` are refused.
- `and` binds more tightly than `or`, and a comma before either groups nothing. So `n < 0 or n > 0, and n is even` is `n < 0 or (n > 0 and n is even)`.
- `n = 1,500` is refused, since it could be one number or two.
- A remainder is never negative, so −1 mod 3 is 2. `a + b mod 4` is `(a + b) mod 4`.
- With a modulus, `=` may stand for `≡`, so `a = b mod 3` is a congruence. `%` is read as `mod` is, so `r = n % 3` is `r ≡ n (mod 3)`. A chain or a list of remainders shares one modulus, as in `a ≡ b ≡ 1 (mod 2)` or `n ≡ 1 or 2 (mod 3)`.
- Other congruences aren't guessed at, and `≡` is never read as "equals". A chain that mixes `=` with `≡`, such as `a = b ≡ 1 (mod 2)`, is refused, so write two facts joined by `and`. A `≡` or `≢` that has no modulus is refused, as in `n ≡ 1 or n ≡ 2 (mod 3)`, so give each its own.
- The page writes `a − b < 0` as `a < b`, `a + 1 ≤ b` as `b ≥ a + 1`, `a ≤ b and a ≥ b` as `a = b`, and `a − b is even` as `a ≡ b (mod 2)`.

### Cases and marks

- With two or three variables, the ready-made splits also compare each pair.
- A case that's split has no mark of its own, and counts as proved once it's complete. Splitting a marked case takes its mark away. Changing the theorem's words or the reasoning doesn't. An impossible case needs no mark.
- When a condition changes, the cases that gain no integers keep their marks. If that's too intricate to work out, they may lose them, and the notice says that the page couldn't tell. Saving a condition's text unchanged is no edit.
- A gap shows up to three examples, which vary over all the proof's variables. The last varies what the first two haven't, as far as one example can, and variables that the split doesn't mention are 0, 1 and −1. There may be fewer once a value is past a billion.
- **Add it** takes the draft, and closes the form for a new case unless you've typed in it.
- An overlap is pointed out, but doesn't keep a parent from being complete. **Trim** ends it.

### Mirror

**Mirror** adds a copy of a case, with two of the proof's variables swapped in its condition and in all those below it, but not in what it inherits. At least one of the two is in the case's own condition, and if several pairs qualify, you choose. From then on the copy is an ordinary case.

- **The copy** is proved to be faithful. There's one copy, directly after the original. The original, its siblings and all below them stay as they were. The copy has the same cases below it, in the same order and with the same reasoning, word for word, and its own reasoning ends with the original's. Integers satisfy a copied condition exactly when, with the two values exchanged, they satisfy the one that it was copied from.
- **Its marks.** It's proved that a case in the copy is marked only if its original is, and only if all the integers that reach it already counted as proved, anywhere in the proof. It's only tested that every such mark is kept, unless that's too intricate to work out. So the mirror of `a = b` stays marked, and that of `a < b` doesn't, unless `a > b` was proved too. A notice says how many marks weren't copied, and you mark those cases yourself.
- **Its wording** is only tested. If there's any reasoning in the case or below it, the copy begins with "Swap a and b in what follows." Reasoning that's only spaces doesn't count as any. The pair is named without regard to capitals, as in "Swap a and B". A sum has its letters in alphabetical order, so `a + b ≥ 0` stays as it is.

### Reordering

**Consider b first** rebuilds a case's splits with the facts about b alone on top, so a variable that has none isn't offered. If there's a choice, it's under **Reorder**. How they're rebuilt is only tested:

- A fact that ties b to another variable stays below, and goes only where it's impossible or says nothing new. A tie that says nothing new stays if it's all that a case has left, and the case has siblings.
- A case may be copied, with its reasoning and its mark. When a parent goes, its reasoning is folded into its cases.
- Impossible cases are dropped, and so is a parent whose cases all are. A case isn't kept just for the words on a way that ends in a gap.
- What was written in a dropped case moves up, unless another case has the same words. But "Swap a and b in what follows." goes with its case, whatever the two letters, and wherever it stands in that case's reasoning.

These are checked on every reordering, and one that fails is refused. The check itself is proved:

- The same integers reach a marked case as before, and the same integers reach an unmarked one, anywhere in the proof. No integers fall into a gap that weren't in one.
- On their way down to a case that isn't split, integers pass the same reasoning as before, in the same order. Only the reordered case's own reasoning may gain words, at its end. Integers that end in a gap may pass less, since a gap can move up past a case.
- **A gap may close,** but only for integers that another case has too. Say that `a = 0` has a gap, and its sibling `a ≥ 0` has none. Once `b` comes first, those integers may be left in just the case that covers them. So the verdict stays the same, or goes from "Not yet" to "Covered, but not finished" or "Yes, all covered". It ends as "Yes" only if all the integers already reached a marked case, and none an unmarked one. Nothing is promised if it's "Can't tell" before or after.

  It's proved that if a gap closes in the reordered case, the notice says so, or says that the page couldn't tell. Any integers that it names have left a gap there, and another case already had them.

### Undo

These are only tested. The keys are tried in each kind of field, a menu and the dialogs.

- **Undo** and **Redo** aren't edits. They bring back only versions of the proof that you had, marks and all. Opening another proof ends Undo.
- A run of typing is one step, and a new step begins when you start to erase.
- Ctrl+Z does what the Undo button does, and Ctrl+Shift+Z what Redo does, wherever the focus is. So do Cmd on a Mac, and the Undo and Redo in the browser's own menus.
- But in a condition that you've typed and not yet submitted, Ctrl+Z first takes back just that typing, and Ctrl+Shift+Z straight afterward brings it back.

### Saving and sharing

- Proofs are saved in the browser. You can share one as a link, copy it as text or print it. A link has the page's whole address, and is tested in a new browser for a site in a folder, at the top of its host and on a port.
- Old proofs and links are read as they were. A version of the page from before relations finds a proof that has one unreadable, and keeps its text. Proofs that an earlier version set aside under `proofs.unread` go back on the end of the list.
- If the stored text of some proofs is damaged, no other is lost or hidden, even if the text is no longer JSON. The page says how many couldn't be read, and keeps their text for you to copy until you discard it. If damage takes away the start of a proof, and the one before it is damaged too, they may be counted as one.
- Unknown fields in a saved proof don't count as damage. But where other damage has spoiled the JSON around it, such a proof is kept as unreadable, since a stray bracket looks the same.

## The code

site/src/rules/ has no vars or views. Start with conditions.stet, which says what a condition means, since every claim comes down to it. Then read these, in order.

| For | Read |
|-|-|
| Finding integers | search for one variable, and relations, bounds and grids for related ones |
| Sets of integers | regions, which implications speeds up, and whose examples ranking chooses |
| Limits on work | budgets |
| Findings and the verdict | reports, review and verdicts |
| Drafts and trims | drafts, and then wording, whose steps are in wording/ |
| Edits | changes, proofs and notices. marks decides which marks an edit leaves |
| Mirror and reordering | swaps and mirrors, and reorder and regrouping. Both use paragraphs for the reasoning |
| Reading and writing conditions | tokens, parser and notation |
| Saving and sharing | saved_conditions, shelves, salvage and sharing |

site/src/state/ has the open proof and the map's state, and site/src/views/ draws them. The page tests are in site/src/, in a file for each feature, and app.tests runs the first proof above. `stet prove --thorough` and `stet test --thorough --scripts` check it all. The scripts in test/ need `chromium` on the PATH, or in CHROME_PATH.

The page uses Stet's look, icons, menus, dialogs, toasts, tooltips, shortcuts, extra/sortable and extra/undo. It leaves out these:

- extra/tree_view, whose rows are labels to select, while a case has fields to write in and findings after its children.
- extra/data_table, since the map is a picture and has no records to sort or filter.
- filters, whose conditions have no remainders or mathematical notation.
- extra/panes, since the page scrolls as one document, and the map has a fixed size.

# Have All Cases Been Covered

An outline for proofs by cases. It finds gaps, overlaps and impossible branches, and names actual integers that your argument has missed. It's a web page with no server, written in Stet, whose pages are experimental.

    stet run --watch    # serves it at http://127.0.0.1:8080, and needs Node 22.15 or later
    stet release        # writes the site to site/dist

## Using it

- **Split** the proof into cases, and split those again. Type conditions such as `n < 0`, `0 < n <= 9`, `n is odd`, `n mod 3 = 1` or `3 | n`, joined by `and` and `or`. Any single letter is an integer variable. Click a condition to change it.
- **Write** your reasoning under each case, and mark it proved.
- Where integers are missed, the page shows some and drafts the remaining case. **Add it** takes the draft, and **Trim** ends an overlap.
- **Consider b first** rebuilds the splits with another variable on top. If there's a choice, it's under **Reorder**.
- The **map** colors each integer by its case. Pick a square to follow it through the outline.

Proofs are saved in the browser. You can share one as a link, copy it as text or print it.

## The rules that it keeps

These are proved, for the code in site/src/rules/:

- Every reported gap comes with integers that satisfy the parent, with all that it inherits, and none of its children.
- A parent is complete only when its cases cover it and each possible one is marked proved, or is split and complete itself. So in a complete proof, all the integers that the theorem allows reach a marked case.
- Unless a case is shown as undecided, it's called impossible exactly when no integers reach it, and any gap or overlap among its cases is reported. An overlap comes with integers that both cases cover.
- A drafted case covers exactly what its siblings miss. A trim takes out exactly what the other case covers.
- Changing a condition never makes integers count as proved that didn't before.

The proofs are about integers that fit in 64 bits, which reach far past any constant that the page accepts. They don't say that a call returns, or that the page reaches a verdict and doesn't say "undecided".

This is checked on every call, by a check that's proved:

- Reordering doesn't change which integers are marked proved, which are still to prove, and which reach no case. A reordering that failed the check would be refused.

These are only tested:

- The page never claims to have checked the written reasoning. The verdict and the copied text both say that it hasn't.
- Ordinary outlines do get a verdict, and it agrees with trying every point in a small square.
- Comparisons and remainders have their usual meaning, which all the proofs take as their definition.
- When a condition changes, the cases that gain integers lose their marks, and the others keep theirs.
- Typed conditions are read as they're meant, and conditions are written out with the same meaning. Drafts are neatly worded.
- Reordering puts the chosen variable first, and loses no reasoning.
- Each edit goes to the right case. All that's drawn, including the map, is right. So are Undo, saving and links.

## Where the brief was silent

- A case that's split has no mark of its own, and counts as proved once it's complete. Splitting a marked case takes its mark away. Changing the theorem's words or the reasoning doesn't.
- An overlap is pointed out, but doesn't keep a parent from being complete. An impossible case needs no mark.
- A remainder is never negative, so −1 mod 3 is 2.
- Reordering may copy a case, with its reasoning and its mark, and folds a parent's reasoning into its cases when that parent goes. Impossible cases are dropped, and what was written in them moves up.
- Reordering never opens a gap, but it may close one whose integers another case has too. Say that `a = 0` has a gap, and its sibling `a ≥ 0` has none. Once `b` comes first, those integers may be left in just the case that covers them. So "Not yet" can become "Covered, but not finished" or "Yes, all covered", which is true of the new outline. Apart from "Can't tell", the verdict changes in no other way.
- Constants go up to a billion, and divisors up to 1,000. An outline has up to 300 cases, nested 8 deep.
- A case is undecided, and never complete, if it needs one variable's divisors to have a common multiple over 50,000, or a set of integers in over 1,000 pieces. Near those limits, a check can take seconds.

## The code

site/src/rules/ has no vars or views. Read conditions, search, regions and reports there, in that order. site/src/state/ has the open proof and the map's state, and site/src/views/ draws them. `stet prove --thorough` and `stet test --thorough --scripts` check it all.

The page uses Stet's look, icons, menus, dialogs, toasts, tooltips, shortcuts, extra/sortable and extra/undo. It leaves out these:

- extra/tree_view, whose rows are labels to select, while a case has fields to write in and findings after its children.
- extra/data_table, since the map is a picture and has no records to sort or filter.
- filters, whose conditions have no remainders or mathematical notation.
- extra/panes, since the page scrolls as one document, and the map has a fixed size.

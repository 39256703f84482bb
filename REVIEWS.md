# Reviews

The five bugs in the two reviews below have been fixed, and a reordering no longer moves Mirror's sentence up. The owner has settled that the other points stay as they are.

## 2027-01-09, at 6ca81ad

**What I tried,** on the built site in Chromium:

- 575 random nested outlines, through some 2,800 mirrors, reorderings, drafts, trims, removals and new conditions, with Undo and reloads. Their constants were near 0 and ±1 billion. Statuses, examples, drafts, copies and marks were compared with a separate model, over a box of integers, and none was wrong.
- Some 120 odd spellings of conditions. For speed, about 3,100 random outlines, and 70 hand-made ones of up to 300 cases.
- Two tabs, a frozen tab, Back, a link in a background tab, full storage, damaged storage, odd text, dragging between parents, the map's axes, a phone's width and printing over several pages. These showed no new bug.

### Bugs

1. **An `=` in a chain with `≡` is read as a congruence, which can give a false "Yes, all covered".**
   - Input: in a new proof, type `a = b ≡ 1 (mod 2)`, `a = b ≡ 0 (mod 2)` and `a + b is odd`, and mark all three.
   - Right answer: "Not yet", or else a refusal of the first two conditions. They say that a equals b, so a = 0, b = 2 is in no case. README.md says that typed conditions are read as they're meant.
   - What it did: case 1 became `a ≡ b (mod 2) and b is odd`, and case 2 likewise. The verdict was "Yes, all covered". The "Reads as" line does show the changed condition, but nothing warns of it.

2. **Six short cases freeze the page for half a minute, and again on every visit.**
   - Input: in a new proof, type `2 | a and 2 | b and 2 | c`, and then the same for 3, 5, 7, 11 and 13, as in a proof about a common factor.
   - Right answer: the gap within a few seconds. It's inside every limit, and README.md says that giving up on a draft takes about a second, and three at worst. An earlier ticket called 28 seconds for nine cases a fault.
   - What it did: the first five cases took under a second each, and the sixth froze the page for 30 seconds, only to say "The remaining case is too intricate to draft". The proof was then saved, so a reload froze for 36 seconds. Mirroring case 1 took another 30. With those six cases under each of `a < 0`, `a = 0` and `a > 0`, opening took 62.

3. **A `≡` with no modulus of its own is read as `=`.**
   - Input: `3 | n` and `n ≡ 1 or n ≡ 2 (mod 3)`, both marked. Textbooks often give the modulus just once.
   - Right answer: "Yes, all covered", or else advice to give each `≡` its modulus. Nobody who types `≡` there means n = 1.
   - What it did: it read `n = 1 or n ≡ 2 (mod 3)`, and said "Not yet", with n = −2, 4 and −5 missed. Likewise `a ≡ 0 and b ≡ 1 (mod 3)` became `a = 0 and b ≡ 1 (mod 3)`. As in bug 1, only the changed wording shows it.

### For the owner to decide

README.md allows each of these, but a student could be hurt by them.

- **Mirror drops marks, though the ticket copies "all that the student has put in".** The mirror of a marked `a < b` is unmarked, with a notice, unless `a > b` was already proved. The rule that only marking proves new integers was put first.
- **A copied mark outlives the mark that allowed it.** Mark `a < b`, `a > b` and `a = b`, and mirror case 1. The copy is marked. Now unmark `a > b` as a mistake, and remove it. The verdict is "Yes, all covered", which rests on a case that the student never marked.
- **Reordering can put "Swap a and b in what follows." above the whole proof.** Assume `a > 0`, with the cases `b < 0` (with some reasoning) and `b ≥ 0`, and split the second into `a > 1` and `a = 1`. Mirror case 1, whose copy is impossible, and choose "Consider a first". The proof's own reasoning gains "From the case “a < 0”: Swap a and b in what follows.", which now reads as if it applied to every case. The notice does say to check the reasoning.
- **Rewording a condition can cost every mark below it.** Assume `251 | n or 257 | n`, with `n > 0` and `n ≤ 0` both marked, and change the assumption to `257 | n or 251 | n`. Both marks go, with a notice, and "Yes" becomes "Covered, but not finished". README.md called it proved that rewording never changes the verdict, and the next commit corrects that.
- **"Can't tell" can still stand beside a map that shows the gap.** Assume `n > 1`, with `p | n` for each prime p below 100. Trying 101 on the map says "n = 101 is missed in the proof", but only integers up to 100 are tried for the verdict.

## 2027-01-09, at 55fd4a4

The code hasn't changed since the review above, so its three bugs are still open. This one looked at what passes between the page and the browser.

**What I tried,** on the released site in Chromium, with real key and mouse events:

- What Share puts on the clipboard, at a site's top and in a folder. Links with a stray character at the end, and a link that's opened again after an edit.
- Ctrl+Z and Ctrl+Shift+Z, from each place where the page leaves the focus. Typing by an input method, and double clicks.
- Switching proofs, reloading and closing the tab during a slow edit, and typing during one. No edit was lost.
- Some 8,000 random clicks and keys, wide and at a phone's width. Nothing threw, the reasoning that was drawn always matched what was saved, and each run looked the same after a reload.
- Some 780 reorderings, up to four in a row, with blank, repeated and many-paragraph reasoning. No words were lost, and one was refused only where it would leave no cases.
- Pigeonhole proofs on up to ten variables, orderings of five, and grids of over 200 remainders. Each opened in about two seconds or less. Eight levels of cases and a menu of 45 swaps both fit a phone.

### Bugs

1. **"Copy a link" leaves out the site's address, so nobody can open the link.**
   - Input: open any proof, choose Share and then "Copy a link", and paste it anywhere.
   - Right answer: a whole address, such as `https://example.org/#proof=eyJz…`. README.md says that you can share a proof as a link, and two tickets have a case that's the same "from a shared link".
   - What it did: it said "The link is copied", and the clipboard held `/#proof=eyJz…`, with no scheme or host. From a folder, it held `/cases/?from=class#proof=eyJz…`. Told to go there, Chromium said "Cannot navigate to invalid URL". The proof does open once the site's address is put in front by hand. The test in share.tests passes, since a test's tab accepts a bare path.

2. **Ctrl+Z after adding a case keeps the case, and erases writing somewhere else.**
   - Input: in a new proof, write a theorem and add `n < 0`. Write "Then -n is positive." under it, and mark it. Press "Add it", and then Ctrl+Z.
   - Right answer: case 2 goes, as it does by the Undo button, and as Ctrl+Z takes back a removal or a mark. At the least, case 1 is left alone.
   - What it did: case 2 stayed. The focus jumped to case 1, whose reasoning was erased while it stayed marked, and that was saved with no notice. A second Ctrl+Z erased the theorem. The Undo button or Ctrl+Shift+Z brings the words back, but after a reload they're gone.
   - Typing a case does it too: write a theorem, type `n < 0`, and press Enter and then Ctrl+Z. The case stays, and the theorem is erased.
   - The keys and the buttons can also garble text. Type "one two" as reasoning, press the Undo and Redo buttons, click in the field, and press Ctrl+Z and then Ctrl+Shift+Z. It saved "one twoone twoone two".

### For the owner to decide

Each of these could be deliberate, but a student could be hurt by it.

- **A comma before "and" is accepted, but groups nothing.** `n < 0 or n > 0, and n is even` is read as `n < 0 or (n > 0 and n is even)`. With `n > 0 and n is odd` and `n = 0`, all marked, the verdict is "Yes, all covered", though in plain English n = −1 is in no case. The page does show its brackets.
- **A remainder can't be given a name, and trying isn't refused.** Assume `r = n % 3`, with `r = 0`, `r = 1` and `r = 2`. That's read as `r ≡ n (mod 3)`, so the verdict is "Not yet", with n = 0, r = 3 missed. README.md gives this reading for `mod`, but `%` seldom means a congruence.
- **Looking at another proof ends Undo.** In the opening example, remove case 1, open another example, and go back. Undo is disabled, so the case and the two below it are gone with their reasoning. Removing never asked, and README.md doesn't say how long Undo lasts.
- **"Show all" can make marking slow.** With the 120 orderings of five variables by `≤`, "Show all 7140 overlaps" froze the page for 8 seconds. Marking a case then took 6, where it had taken 0.2, and there's no control to fold the list up again.

import ./samples { Entry, Fate, Sketch, outline, undecidable }

fn answer(root: Case) -> Answer { answer_for(review.review(root.without_reasoning())) }

test "each answer is given where it should be" {
  expect answer(outline("0 < n < 1\n  n odd")) == :vacuous
  expect answer(outline("n > 0")) == :unsplit and answer(outline("n > 0 ✓")) == :unsplit
  expect answer(outline("n > 0\n  n odd ✓")) == :missed
  expect answer(outline("n > 0\n  n odd ✓\n  n even")) == :covered
  expect answer(outline("n > 0\n  n odd ✓\n  n even ✓\n  n < 0")) == :complete
  expect answer(outline("n > 100\n  {undecidable('n')} ✓")) == :undecided
}

test "a gap counts however deep it is, and even if another case has its integers" {
  expect answer(outline("always\n  always ✓\n  n > 0\n    n > 0\n      n > 1 ✓")) == :missed
}

test "a case that's undecided spoils the answer however deep it is, but doesn't hide a gap" {
  hard = "  n > 0\n    n > 0\n      {undecidable('n')} or n <= 100 ✓"
  expect answer(outline("n > 0\n{hard}")) == :undecided
  expect answer(outline("always\n{hard}")) == :missed
}

test "the answer agrees with trying every point" (assumption: Sketch?, entries: List<Entry>) {
  root = samples.generated(assumption, entries)
  fates = samples.points().map(point => samples.fate(root, point))
  var expected = Answer.complete
  if fates.any(it => it.is_unmarked) { expected = :covered }
  if fates.any(it => it.is_missed) { expected = :missed }
  if root.cases.is_empty() { expected = :unsplit }
  if fates.all(it => it == Fate {}) { expected = :vacuous }
  expect answer(root) == expected
}

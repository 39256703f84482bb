import ./samples { CaseSketch, Fate, Sketch, outline, undecidable }

fn verdict(root: Case) -> Verdict { verdict_for(review.review(root.without_reasoning())) }

test "each verdict is given where it should be" {
  expect verdict(outline("0 < n < 1\n  n odd")) == :vacuous
  expect verdict(outline("n > 0")) == :unsplit and verdict(outline("n > 0 ✓")) == :unsplit
  expect verdict(outline("n > 0\n  n odd ✓")) == :missed
  expect verdict(outline("n > 0\n  n odd ✓\n  n even")) == :covered
  expect verdict(outline("n > 0\n  n odd ✓\n  n even ✓\n  n < 0")) == :complete
  expect verdict(outline("n > 100\n  {undecidable('n')} ✓")) == :undecided
}

test "a gap counts however deep it is, and even if another case has its integers" {
  expect verdict(outline("always\n  always ✓\n  n > 0\n    n > 0\n      n > 1 ✓")) == :missed
}

test "a case that's undecided spoils the verdict however deep it is, but doesn't hide a gap" {
  hard = "  n > 0\n    n > 0\n      {undecidable('n')} or n <= 100 ✓"
  expect verdict(outline("n > 0\n{hard}")) == :undecided
  expect verdict(outline("always\n{hard}")) == :missed
}

test "the verdict agrees with trying every point" (
  assumption: Sketch?,
  sketches: List<CaseSketch>,
) {
  root = samples.generated(assumption, sketches)
  fates = samples.points().map(point => samples.fate(root, point))
  var expected = Verdict.complete
  if fates.any(it => it.is_unmarked) { expected = :covered }
  if fates.any(it => it.is_missed) { expected = :missed }
  if root.cases.is_empty() { expected = :unsplit }
  if fates.all(it => it == Fate {}) { expected = :vacuous }
  expect verdict(root) == expected
}

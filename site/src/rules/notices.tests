import ./parser { parse }
import ./proofs { Proof }
import ./samples { CaseSketch, Sketch, outline, undecidable }
import ./swaps { Swap }

fn notice(root: Case, change: Change) -> Notice? {
  before = Proof("", root)
  of(change, before.root, before.after(change).root)
}

test "an ordinary change that takes marks is known to have brought integers" (
  assumption: Sketch?,
  sketches: List<CaseSketch>,
  sketch: Sketch,
) {
  before = Proof("", samples.generated(assumption, sketches))
  for id in before.root.ids() {
    change = Change.recondition(id, sketch.condition())
    lost = mark_count(before.root) - mark_count(before.after(change).root)
    expect notice(before.root, change) == if lost == 0 { none } else { some(Notice.gained(lost)) }
  }
}

test "an intricate case casts doubt on a gain only if it lost its own mark" {
  text = "n > 0\n  n = 0 ✓\n  {undecidable('n')}"
  widen = Change.recondition(0, parse("always"))
  expect notice(outline(text), widen) == Notice.gained(1)
  expect notice(outline("{text} ✓"), widen) == Notice.may_have_gained(2)
}

test "a gap that's closed deep in an outline, or only in part, is named with all that it inherits" {
  root = outline("""
    c > 4
      c odd
        a = 0
          b > 0
        a >= 0 and b < -6
    """)

  expect notice(root, :split_first_on(1, 'b'))?.text(root.variables())
    == "Now b comes first. A gap was closed: it had a = 0, b = −7, c = 5, which another case already covered. Check that your reasoning still reads well."
}

test "an ordinary reordering is known to have closed a gap or not" (
  assumption: Sketch?,
  sketches: List<CaseSketch>,
) {
  set_time_limit(120s)
  before = Proof("", samples.generated(assumption, sketches))
  change = Change.split_first_on(0, 'b')
  after = before.after(change) catch _ { return }
  closed = samples.points().filter(point => {
    samples.fate(before.root, point).is_missed and not samples.fate(after.root, point).is_missed
  })

  some(:reordered('b', closing)) =
    of(change, before.root, after.root) else panic("there's no notice")
  expect if closed.is_empty() { closing == :none_closed } else { closing is :closed(_) }
}

test "a reordering whose gaps are too hard to compare isn't passed off as closing none" {
  root = outline("always\n  n mod 997 = 5\n  n mod 991 = 7")
  expect of(:split_first_on(0, 'n'), root, root)?.text(['n'])
    == "Now n comes first. The page couldn’t tell whether that closed a gap. Check that your reasoning still reads well."
}

test "a mirror's notice counts the marks that weren't copied, if there are any" {
  root =
    outline("always\n  a <= b\n    a < b - 1 ✓\n    a = b - 1 ✓\n    a = b ✓\n  a > 0\n  a = 9 ✓")
  texts = [1, 6, 4, 5].map(id => notice(root, :mirror(id, Swap { one: 'a', other: 'b' }))?.text([]))
  expect texts == [
    some("2 marks weren’t copied. Only you can mark new integers as proved."),
    some("1 mark wasn’t copied. Only you can mark new integers as proved."),
    none,
    none,
  ]
}

import ./parser { parse }
import ./proofs { Proof }
import ./samples { Entry, Sketch, outline }

fn notice(root: Case, change: Change) -> Notice? {
  before = Proof("", root)
  of(change, before.root, before.after(change).root)
}

test "an ordinary change that takes marks is known to have brought integers" (
  assumption: Sketch?,
  entries: List<Entry>,
  sketch: Sketch,
) {
  before = Proof("", samples.generated(assumption, entries))
  for id in before.root.ids() {
    change = Change.recondition(id, sketch.condition())
    lost = mark_count(before.root) - mark_count(before.after(change).root)
    expect notice(before.root, change) == if lost == 0 { none } else { some(Notice.gained(lost)) }
  }
}

test "an intricate case casts doubt on a gain only if it lost its own mark" {
  text = "n > 0\n  n = 0 ✓\n  n mod 997 = 5 and n mod 991 = 7"
  widen = Change.recondition(0, parse("always"))
  expect notice(outline(text), widen) == Notice.gained(1)
  expect notice(outline("{text} ✓"), widen) == Notice.may_have_gained(2)
}

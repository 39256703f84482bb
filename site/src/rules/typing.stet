// Decides which keystrokes are undone together.
import ./changes { Change }
import ./proofs { Proof }

type Field = statement | reasoning(id: Int)

// A change to the text of one field. Typing over a selection both erases and adds.
pub type Stroke { field: Field, erases: Bool, adds: Bool }

// It's none if the change isn't typing.
pub fn stroke(before: Proof, change: Change) -> Stroke? {
  match change {
    :restate(text) => between(:statement, before.statement, text)
    :write(id, text) => between(:reasoning(id), (try before.root.find(id)).reasoning, text)
    else => none
  }
}

// A step ends when erasing begins, or Undo could never bring back what had just been written.
pub fn is_one_step(earlier: Stroke?, later: Stroke?) -> Bool {
  (some(first), some(second)) = (earlier, later) else return false
  first.field == second.field and not (first.adds and second.erases)
}

fn between(field: Field, before: Str, after: Str) -> Stroke {
  Stroke { field, erases: not is_kept_in(before, after), adds: not is_kept_in(after, before) }
}

// The longer text is the shorter with something put in at one place.
fn is_kept_in(shorter: [u8], longer: [u8]) -> Bool {
  if shorter.size > longer.size { return false }
  var shared = 0
  while shared < shorter.size and shorter[shared] == longer[shared] { shared += 1 }
  longer.ends_with(shorter[shared..])
}

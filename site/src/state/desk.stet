// The proof that's open, and what follows from it.
import ../examples { Example }
import ../rules/contents { Entry }
import ../rules/review

pub var proof = Example.signs.proof()

// The review reads only this, so typing some reasoning doesn't set it off.
pub live skeleton = @proof.root.without_reasoning()
pub live report = review.review(@skeleton)
pub live variables = @skeleton.variables()
pub live entries = contents.of(@report)

live entries_by_id = Map.of(@entries, entry => (entry.id, entry))
live reasonings = Map.of(@proof.root.flattened(), case => (case.id, case.reasoning))

pub fn entry(id: Int) -> Entry? { @entries_by_id.get(id) }
pub fn reasoning(id: Int) -> Text { @reasonings.get(id) else "" }

// The proof that's open, and what follows from it.
import page
import storage
import extra/undo
import widgets/toasts
import ../examples { Example }
import ../rules/changes { Change }
import ../rules/contents { Entry }
import ../rules/notices
import ../rules/proofs { Proof }
import ../rules/review
import ../rules/salvage
import ../rules/shelves { Shelf, Shelved }
import ../rules/typing { Stroke }
import ../rules/verdicts

live shelf = storage.slot(
  "proofs",
  Shelf {},
  from_text: read_stored,
  to_text: shelves.encode,
  on.outside_change: hear_other_tab(),
)

fn read_stored(text: Str) -> Shelf? { salvage.read_shelf(text) }

// An earlier version of the page moved the whole shelf to this key if any of it was damaged.
const set_aside = "proofs.unread"

task bring_back_set_aside {
  found = salvage.read_shelf(Storage.get(:local, set_aside) else return)
  @shelf.change(it => it.append_all(found))
  if not @shelf.has_failed { _ = Storage.set(:local, set_aside, none) }
}

// An example or a new proof isn't saved until it's changed, so looking round leaves no clutter.
var opened = @shelf.value.items.first()
  else Shelved { id: page.uuid(), proof: Example.signs.proof() }

pub live open_id = @opened.id
pub live proof = @opened.proof
pub live saved = @shelf.value.items
pub live unreadable = @shelf.value.unreadable
pub live is_saved = @saved.any(item => item.id == @open_id)

var history = undo.History<Proof>.new(max_steps: 200)

// The latest change, if it was typed. A run of typing is undone as one step.
var last_stroke: Stroke? = none

pub live can_undo = @history.can_undo()
pub live can_redo = @history.can_redo()

// The review reads only this, so typing some reasoning doesn't set it off.
pub live skeleton = @proof.root.without_reasoning()
pub live report = review.review(@skeleton)
pub live verdict = verdicts.verdict_for(@report)
pub live variables = @skeleton.variables()
pub live entries = contents.of(@report)

// The proofs stop at the rules, so the tests check after every event that the page has put them
// together as verdicts.verdict_is_true does.
tested claim @report == review.review(@proof.root) and @verdict == verdicts.verdict_for(@report)

live entries_by_id = Map.of(@entries, entry => (entry.id, entry))
live reasonings = Map.of(@proof.root.flattened(), case => (case.id, case.reasoning))

pub fn entry(id: Int) -> Entry? { @entries_by_id.get(id) }
pub fn reasoning(id: Int) -> Text { @reasonings.get(id) else "" }

// Makes a change as a step that can be undone. If it's refused, this says why and returns false.
pub fn change(wanted: Change) -> ignorable Bool {
  changed = @proof.after(wanted) catch refusal {
    toasts.show(refusal.message, kind: :error)
    return false
  }

  if changed == @proof { return true }
  stroke = typing.stroke(@proof, wanted)
  if not typing.is_one_step(@last_stroke, stroke) { @history.record(@proof) }
  notice = notices.of(wanted, @proof.root, changed.root)?.text(@variables)
  become(changed)
  @last_stroke = stroke
  if notice is some(text) { offer_undo(text) }
  true
}

pub fn step_back() {
  var earlier = @proof
  if @history.undo(edit earlier) { become(earlier) }
}

pub fn step_forward() {
  var later = @proof
  if @history.redo(edit later) { become(later) }
}

// Any change takes away the offer of an Undo, which would otherwise undo the wrong thing.
fn become(take changed: Proof) {
  offer_undo.stop()
  @last_stroke = none
  @opened.proof = changed
  save_once_drawn()
}

action save_once_drawn() {
  restart if running

  await next_draw()
  save()
}

pub fn save() {
  item = @opened
  @shelf.change(it => it.put(item.id, item.proof))
}

pub fn open_new(take fresh: Proof) { open(Shelved { id: page.uuid(), proof: fresh }) }

// Opens a proof that came in a link. The same link twice makes only one copy.
pub fn receive(take received: Proof) {
  known = @saved.first_where(item => item.proof == received)?.id
  open(Shelved { id: known else page.uuid(), proof: received })
  save_once_drawn()
}

pub fn open_saved(id: Str) {
  if id != @open_id and @shelf.value.find(id) is some(found) { open(Shelved { id, proof: found }) }
}

pub fn delete(id: Str) {
  @shelf.change(it => it.remove(id))
  if @saved.first() is some(next) { open(next) } else { open_new(examples.blank()) }
}

pub fn discard(texts: [Text]) { @shelf.change(it => it.discard(texts)) }

// Another tab's version replaces this one, and the history goes, or Undo would erase that work.
fn hear_other_tab() {
  newer = @shelf.value.find(@open_id) else return
  if newer != @proof { open(Shelved { id: @open_id, proof: newer }) }
}

fn open(take item: Shelved) {
  offer_undo.stop()
  @history.clear()
  @last_stroke = none
  @opened = item
}

action offer_undo(notice: Text) {
  restart if running

  if await toasts.show_with_button(notice, "Undo") { step_back() }
}

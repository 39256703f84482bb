// The menu of saved proofs and examples, and the warning about any that are damaged.
import icons { Icon }
import widgets/dialog
import widgets/menus
import ../examples { Example }
import ../rules/proofs { Proof }
import ../state/desk
import ./share

pub view LibraryMenu() {
  <menus.Menu class="ghost" aria-label="Proofs">
    view label() {
      <Icon name={icons.book_open}/><span class="wide-only">"Proofs"</span>
    }
    if not desk.saved.is_empty() {
      <p class="menu-heading">"Saved in this browser"</p>
      for item in desk.saved {
        <menus.RadioItem checked={item.id == desk.open_id} on.click={desk.open_saved(item.id)}>
          <span class="saved-title">{title_of(item.proof)}</span>
        </menus.RadioItem>
      }
      <hr/>
    }
    <p class="menu-heading">"Examples"</p>
    for example in Example.all {
      <menus.MenuItem aria-label={example.title} on.click={desk.open_new(example.proof())}>
        <span class="two-lines">{example.title} <small>{example.lesson}</small></span>
      </menus.MenuItem>
    }
    if desk.is_saved {
      <hr/>
      <menus.MenuItem class="danger" on.click={delete_open_proof()}>
        "Delete this proof…"
      </menus.MenuItem>
    }
  </menus.Menu>
}

pub view NewButton() {
  <button
    class="primary"
    aria-label="New proof"
    on.click={
      desk.open_new(examples.blank())
      Window.focus("statement")
    }
  >
    <Icon name={icons.plus}/><span class="wide-only">"New proof"</span>
  </button>
}

fn title_of(proof: Proof) -> Text {
  if proof.statement.is_blank() { "Untitled proof" } else { proof.statement }
}

action delete_open_proof() {
  skip if running

  id = desk.open_id
  is_sure = await dialog.confirm(
    "Delete this proof?",
    detail: "“{title_of(desk.proof)}” will be gone for good.",
    accept: "Delete",
    is_destructive: true,
  )

  if is_sure { desk.delete(id) }
}

pub view UnreadableWarning() {
  if desk.unreadable.is_empty() { return }

  <section class="unreadable alert warning" role="alert">
    <p>
      <strong>"{counted(desk.unreadable)} couldn’t be read."</strong>
      " The stored text is kept until you discard it."
    </p>
    <button
      class="small"
      on.click={share.copy_out(desk.unreadable.join("\n\n"), "The stored text is copied.")}
    >
      "Copy the stored text"
    </button>
    <button class="small" on.click={discard_unreadable()}>"Discard it…"</button>
  </section>
}

fn counted(texts: [Text]) -> Text { texts.size.with_noun("saved proof", "saved proofs") }

action discard_unreadable() {
  skip if running

  texts = copy desk.unreadable
  is_sure = await dialog.confirm(
    "Discard the stored text?",
    detail: "What’s left of {counted(texts)} will be gone for good.",
    accept: "Discard",
    is_destructive: true,
  )

  if is_sure { desk.discard(texts) }
}

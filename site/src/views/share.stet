// Sends a proof to someone else, and opens one that was sent.
import browser
import icons { Icon }
import router
import widgets/menus
import widgets/toasts
import ../rules/sharing
import ../state/desk

pub view ShareMenu() {
  <menus.Menu class="ghost" aria-label="Share">
    view label() {
      <Icon name={icons.share}/><span class="wide-only">"Share"</span>
    }
    <menus.MenuItem on.click={copy_link()}>"Copy a link"</menus.MenuItem>
    <menus.MenuItem
      on.click={copy_out(sharing.to_text(desk.proof, desk.report), "The text is copied.")}
    >
      "Copy as text"
    </menus.MenuItem>
    <menus.MenuItem on.click={Window.print()}>"Print"</menus.MenuItem>
  </menus.Menu>
}

fn copy_link() {
  address = window.location.href
  link = "{address.cut('#').0}#{sharing.to_fragment(desk.proof)}"
  copy_out(link, "The link is copied. It holds this proof as it is now.")
}

pub action copy_out(text: Text, notice: Text) {
  queue if running

  if await Clipboard.write(text) {
    toasts.show(notice, kind: :success)
  } else {
    toasts.show("This browser wouldn’t copy it.", kind: :error)
  }
}

// The link leaves the address once it's read, so that a reload doesn't bring back the old version.
task open_link {
  restart on router.fragment()

  fragment = router.fragment()
  if not sharing.is_link(fragment) { return }
  match sharing.from_fragment(fragment) {
    some(received) => desk.receive(received)
    none => toasts.show("That link is damaged, so its proof can’t be opened.", kind: :error)
  }

  if Href.on_this_site(router.url.cut('#').0) is some(address) { router.replace(address) }
}

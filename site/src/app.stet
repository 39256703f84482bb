// An outline for proofs by cases, which finds the integers that an argument has missed.
import site
import widgets/dialog
import widgets/toasts
import widgets/tooltips
import ./rules/shelves
import ./state/desk
import ./views/explorer { Explorer }
import ./views/help { Help }
import ./views/history { History }
import ./views/library { LibraryMenu, NewButton, UnreadableWarning }
import ./views/share { ShareMenu }
import ./views/sheet { Sheet }
import ./views/verdict { VerdictPanel }

const config = site.Config { base: "./" }

// A visit opens the proof that was saved last. So one that hangs the page mustn't be saved, or it
// would shut its author out of all the others.
claim before desk.save() { next_draw returned _ }
claim never uses shelves.Shelf.put except [desk.save]

// What's left of a damaged proof goes only once its author has agreed.
claim before shelves.Shelf.discard(_, _) { dialog.confirm returned true }

view Page() {
  <div class="app">
    <header class="bar">
      <h1>
        <span class="logo" aria-hidden="true"><i></i><i></i><i></i><i></i></span>
        <span>
          "Have all cases been covered?"
          <small>"Outline a proof by cases, and see which integers it misses."</small>
        </span>
      </h1>
      <History/>
      <Help/>
      <ShareMenu/>
      <LibraryMenu/>
      <NewButton/>
    </header>
    <main>
      <UnreadableWarning/>
      <Sheet key={desk.open_id}/>
      <aside><VerdictPanel/><Explorer/></aside>
    </main>
    <dialog.ConfirmDialog/>
    <toasts.ToastList/>
    <tooltips.Tooltips/>
  </div>
}

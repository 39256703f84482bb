// Undo and Redo. The browser has a history of its own, which runs through all the fields and knows
// nothing of the proof, so it's never allowed to act.
import browser
import icons { Icon }
import widgets/shortcuts
import ../state/desk

pub type Step = undo | redo

pub fn Step.take_in_proof(self) {
  match self {
    :undo => desk.step_back()
    :redo => desk.step_forward()
  }
}

// The step that an event asks for, by a key or from one of the browser's menus. The browser then
// leaves it to the caller.
pub fn intercept(event: Event) -> Step? {
  name = if event.as<KeyboardEvent>() is some(key) {
    try shortcuts.keys_of(KeyEvent {
      key: key.key,
      code: key.code,
      shift: key.shift_key,
      ctrl: key.ctrl_key,
      alt: key.alt_key,
      meta: key.meta_key,
    })
  } else {
    (try event.as<InputEvent>()).input_type
  }

  step: Step = match name {
    "mod+z" | "historyUndo" => :undo
    "mod+shift+z" | "historyRedo" => :redo
    else => return none
  }

  event.prevent_default()
  step
}

// A key never leaves a dialog, so these hear it on its way in.
task listen {
  window.on_keydown(event => hear(event), capture: true)
  window.on_beforeinput(event => hear(event), capture: true)
}

fn hear(event: Event) {
  if event.target_element?.matches("[data-hears-undo]") == true { return }
  intercept(event)?.take_in_proof()
}

pub view History() {
  <button
    class="ghost icon"
    aria-label="Undo the last change"
    data-tip="Undo"
    disabled={not desk.can_undo}
    on.click={desk.step_back()}
  >
    <Icon name={icons.undo_2}/>
  </button>
  <button
    class="ghost icon"
    aria-label="Redo the change"
    data-tip="Redo"
    disabled={not desk.can_redo}
    on.click={desk.step_forward()}
  >
    <Icon name={icons.redo_2}/>
  </button>
}

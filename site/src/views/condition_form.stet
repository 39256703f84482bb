// The field in which a condition is typed. It shows how the text will be read before it's used.
import browser
import ../rules/conditions { Condition }
import ../rules/notation
import ../rules/parser
import ../rules/reports { Report }
import ../state/desk
import ./history
import ./math { Formula, Math }

type Reading = blank | understood(Condition) | mistaken(advice: Text)

fn read(text: Str) -> Reading {
  if text.is_blank() { return :blank }
  condition = parser.parse(text) catch mistake { return :mistaken(mistake.advice) }
  :understood(condition)
}

// With `may_be_blank`, an empty field stands for assuming nothing. `on.text` hears what's in the
// field, from when it appears.
pub view ConditionForm(
  label: Str,
  start: Str,
  verb: Str,
  may_be_blank: Bool,
  on.text: Text,
  on.enter: Condition,
  on.close,
  children: view(),
) {
  var text: Text = start

  // Half a condition isn't a mistake yet, so advice only turns red once it has been submitted.
  var was_refused = false
  live reading = read(@text)

  // What was typed here, if Undo has just taken it back.
  var undone: Text? = none

  task tell_text {
    restart on @text

    on.text(@text)
  }

  fn submit() {
    match @reading {
      :understood(condition) => on.enter(condition)
      :blank if may_be_blank => on.enter(conditions.always())
      else => @was_refused = true
    }
  }

  // Typing that hasn't been submitted is the latest thing done, so Undo takes that back first.
  fn hear_undo(handle: EventHandle) {
    step = history.intercept(browser.event_of(handle) else return) else return
    typed = @undone.take()
    if step == :undo and @text != start {
      @undone = @text
      @text = start
      @was_refused = false
    } else if step == :redo and typed is some(again) {
      @text = again
    } else {
      step.take_in_proof()
    }
  }

  <form class="condition-form" on.submit={submit()} on.keydown.escape={on.close()}>
    <div class="entry">
      <input
        aria-label={label}
        placeholder={label}
        aria-invalid={@was_refused}
        autofocus
        autocomplete="off"
        autocapitalize="off"
        spellcheck="false"
        value={edit @text}
        data-hears-undo
        on.keydown={hear_undo(event.handle)}
        on.beforeinput={hear_undo(event.handle)}
        on.input={
          @was_refused = false
          @undone = none
        }
      />
      <button class="primary">{verb}</button>
      <button type="button" class="ghost" on.click={on.close()}>"Close"</button>
    </div>
    <p class="reading" class.refused={@was_refused} aria-live="polite">
      match @reading {
        :blank if may_be_blank => "Try n >= 1 or n is odd. Leave it blank to assume nothing."
        :blank => "Type a condition, such as n < 0, a < b, n is odd, n mod 3 = 1, or a > 0 and 3 | b."
        :understood(condition) => <Understood condition={condition}/>
        :mistaken(advice) => "{advice}"
      }
    </p>
    children()
  </form>
}

// A new variable is pointed out, since it may be a slip of the finger.
view Understood(condition: Condition) {
  new = conditions.variables_of(condition.facts()).filter(it => not desk.variables.has(it))

  "Reads as "
  <Formula condition={condition}/>
  if not new.is_empty() and not desk.variables.is_empty() {
    ", which brings in "
    <Math text={notation.listed(new.map(variable => "{variable}"))}/>
  }
}

// Changes the condition of a case that's already there.
pub view ConditionEditor(report: Report, label: Str, may_be_blank: Bool = false, on.close) {
  live is_blank = may_be_blank and report.condition.is_always()

  fn close() {
    Window.focus("condition-{report.id}")
    on.close()
  }

  // What's written for a condition may read back in another form, as "n is odd" does for "2 ∤ n".
  fn save(condition: Condition) {
    is_unchanged = read(notation.condition(report.condition)) == :understood(condition)
    if is_unchanged or desk.change(:recondition(report.id, condition)) { close() }
  }

  <ConditionForm
    key={report.condition}
    label={label}
    start={if @is_blank { "" } else { notation.condition(report.condition) }}
    verb="Save"
    may_be_blank={may_be_blank}
    on.enter={save(value)}
    on.close={close()}
  />
}

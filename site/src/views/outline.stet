// The nested cases.
import icons { Icon }
import extra/sortable { Sortable }
import widgets/menus
import ../rules/contents { Entry }
import ../rules/notation
import ../rules/reorder
import ../rules/reports { Report }
import ../rules/swaps { Swap }
import ../state/desk
import ../state/probe
import ./badge { Badge }
import ./composer { Composer }
import ./condition_form { ConditionEditor }
import ./findings { Coverage, Impossible }
import ./math { Formula, Formulas, Math }

// All that comes under a case's heading. The whole proof has one of these too.
pub view Body(report: Report, entry: Entry, edit is_adding: Bool) {
  var has_typed_a_case = false

  <textarea
    class="prose reasoning"
    id="reasoning-{report.id}"
    rows="1"
    aria-label="Reasoning for {entry.name()}"
    placeholder={prompt(report)}
    value={desk.reasoning(report.id)}
    on.input={desk.change(:write(report.id, value))}
  ></textarea>
  if report.status == :impossible { <Impossible report={report}/> }
  if not report.cases.is_empty() {
    <Sortable
      class="cases"
      items={report.cases}
      id={child => child.id}
      name={child => notation.condition(child.condition)}
      label="Cases of {entry.name()}"
      by_handle_only
      on.move={desk.change(:move(value.id, value.to.index))}
    >
      view row(child) { <CaseView report={child}/> }
    </Sortable>
  }
  <Coverage
    report={report}
    entry={entry}
    on.fill={if not @has_typed_a_case { @is_adding = false }}
  />
  if @is_adding {
    <Composer
      parent={report}
      on.text={@has_typed_a_case = not value.is_blank()}
      on.close={
        @is_adding = false
        Window.focus("add-{report.id}")
      }
    />
  }
}

pub view Reorder(entry: Entry) {
  live choices = desk.skeleton.find(entry.id).map(case => reorder.choices(case)) else []

  fn put_first(variable: Char) {
    if desk.change(:split_first_on(entry.id, variable)) { Window.focus("add-{entry.id}") }
  }

  if entry.status == :impossible { return }
  if @choices is [only] {
    <button
      class="ghost small reorder"
      aria-label="Consider {only} first in {entry.name()}"
      on.click={put_first(only)}
    >
      <Icon name={icons.arrow_down_up}/>
      <ConsiderFirst variable={only}/>
    </button>
  } else if not @choices.is_empty() {
    <menus.Menu class="ghost small reorder" aria-label="Reorder {entry.name()}">
      view label() { <Icon name={icons.arrow_down_up}/>"Reorder" }
      for variable in @choices {
        <menus.MenuItem on.click={put_first(variable)}>
          <ConsiderFirst variable={variable}/>
        </menus.MenuItem>
      }
    </menus.Menu>
  }
}

view ConsiderFirst(variable: Char) { <span>"Consider " <Math text="{variable}"/> " first"</span> }

view Mirror(report: Report, entry: Entry) {
  live choices = swaps.choices(report.condition, desk.variables)

  fn mirror(swap: Swap) {
    known = desk.skeleton.ids()
    if not desk.change(:mirror(report.id, swap)) { return }
    if desk.skeleton.ids().first_where(id => not known.has(id)) is some(added) {
      Window.focus("condition-{added}")
    }
  }

  if @choices is [only] {
    <button
      class="ghost small mirror"
      aria-label="Mirror {entry.name()}"
      data-tip="Copy this case, with {only.one} and {only.other} swapped"
      on.click={mirror(only)}
    >
      <Icon name={icons.arrow_left_right}/>"Mirror"
    </button>
  } else if not @choices.is_empty() {
    <menus.Menu class="ghost small mirror" aria-label="Mirror {entry.name()}">
      view label() { <Icon name={icons.arrow_left_right}/>"Mirror" }
      for swap in @choices key (swap.one, swap.other) {
        <menus.MenuItem on.click={mirror(swap)}>
          <span>"Swap " <Math text="{swap.one}"/> " and " <Math text="{swap.other}"/></span>
        </menus.MenuItem>
      }
    </menus.Menu>
  }
}

fn prompt(report: Report) -> Str {
  if report.status == :impossible { return "Add a remark, if you like…" }
  if report.cases.is_empty() { "Write your reasoning…" } else { "Write what its cases share…" }
}

view CaseView(report: Report) {
  var is_editing = false
  var is_adding = false

  entry = desk.entry(report.id) else return
  inherited = report.assumptions[..report.assumptions.size - 1].filter(it => not it.is_always())

  <section class="case" id="case-{report.id}" data-status={report.status}>
    <header
      class.traced={probe.trace.visited.has(report.id)}
      on.pointerenter={probe.point_at(report.id)}
      on.pointerleave={probe.point_at(none)}
    >
      <Badge entry={entry}/>
      <h3>
        <button
          class="plain condition"
          id="condition-{report.id}"
          data-tip="Change this condition"
          on.click={@is_editing = not @is_editing}
        >
          <Formula condition={report.condition}/>
        </button>
      </h3>
      if not inherited.is_empty() {
        <span class="given">"given " <Formulas conditions={inherited}/></span>
      }
      <div class="tools">
        <Standing report={report} entry={entry}/>
        <Reorder entry={entry}/>
        <Mirror report={report} entry={entry}/>
        <AddButton report={report} entry={entry} on.click={@is_adding = not @is_adding}/>
        <button
          class="ghost icon small"
          aria-label="Remove {entry.name()}"
          data-tip="Remove this case"
          on.click={desk.change(:remove(report.id))}
        >
          <Icon name={icons.trash}/>
        </button>
      </div>
    </header>
    <div class="body">
      if @is_editing {
        <ConditionEditor
          report={report}
          label="Condition of {entry.name()}"
          on.close={@is_editing = false}
        />
      }
      <Body report={report} entry={entry} is_adding={edit @is_adding}/>
    </div>
  </section>
}

pub view AddButton(report: Report, entry: Entry, on.click) {
  is_split = not report.cases.is_empty()

  <button
    class="ghost small add"
    id="add-{report.id}"
    aria-label={if is_split { "Add a case to {entry.name()}" } else { "Split {entry.name()}" }}
    on.click={on.click()}
  >
    if is_split { <Icon name={icons.plus}/>"Case" } else { <Icon name={icons.split}/>"Split" }
  </button>
}

// Only the author can mark a case as proved, and only the page can call one complete.
pub view Standing(report: Report, entry: Entry) {
  if report.status is :unproved | :marked {
    <label class="mark">
      <input
        type="checkbox"
        aria-label="Mark {entry.name()} proved"
        checked={report.is_marked}
        on.change={desk.change(:mark(report.id, checked))}
      />
      if report.is_marked { "Marked proved" } else { "Mark proved" }
    </label>
  } else {
    <span class="standing" data-status={report.status}>{report.status.label}</span>
  }
}

// The proof, laid out like a page of a paper.
import icons { Icon }
import ../rules/notation
import ../state/desk
import ./condition_form { ConditionEditor }
import ./math { Formula, Math }
import ./outline { AddButton, Body, Reorder, Standing }

pub view Sheet() {
  // A proof with no cases opens ready for its first.
  var is_adding = desk.report.cases.is_empty()

  entry = desk.entries.first() else return

  <article class="paper panel" id="case-{entry.id}" tabindex="-1">
    <div class="theorem">
      <h2>"Theorem"</h2>
      <textarea
        class="prose statement"
        id="statement"
        rows="1"
        aria-label="Theorem"
        placeholder="What are you proving?"
        value={desk.proof.statement}
        on.input={desk.change(:restate(value))}
      ></textarea>
      <Hypothesis/>
    </div>
    <header>
      <h2>"Proof"</h2>
      <Standing report={desk.report} entry={entry}/>
      <Reorder entry={entry}/>
      <AddButton report={desk.report} entry={entry} on.click={@is_adding = not @is_adding}/>
    </header>
    <Body report={desk.report} entry={entry} is_adding={edit @is_adding}/>
    if entry.status == :complete {
      <p class="tombstone" role="img" aria-label="End of proof"></p>
    }
  </article>
}

// A variable needs no declaration. It's listed here once any condition mentions it.
view Hypothesis() {
  var is_editing = false
  live names = desk.variables.map(variable => "{variable}")
  live assumes_nothing = desk.report.condition.is_always()

  <div class="hypothesis">
    if not @names.is_empty() {
      <p>
        "Let "
        <Math text={notation.listed(@names)}/>
        if @names.size == 1 { " be an integer" } else { " be integers" }
        if not @assumes_nothing { " such that " <Formula condition={desk.report.condition}/> }
        "."
      </p>
    }
    <button
      class="ghost small"
      id="condition-{desk.report.id}"
      on.click={@is_editing = not @is_editing}
    >
      if @assumes_nothing {
        <Icon name={icons.plus}/>"Add an assumption"
      } else {
        <Icon name={icons.pencil}/>"Change the assumption"
      }
    </button>
  </div>
  if @is_editing {
    <ConditionEditor
      report={desk.report}
      label="Assumption"
      may_be_blank
      on.close={@is_editing = false}
    />
  }
}

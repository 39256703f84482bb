// Adds cases to a parent, either typed one at a time or as a ready-made split.
import ../rules/conditions { Condition }
import ../rules/reports { Report }
import ../rules/usual_splits { UsualSplit }
import ../state/desk
import ./condition_form { ConditionForm }
import ./math { Math }

pub view Composer(parent: Report, on.text: Text, on.close) {
  var added = 0

  // The form stays open for the next case for as long as something is still missing.
  fn add(new: List<Condition>) {
    if not desk.change(:add(parent.id, new)) { return }
    @added += 1
    if desk.entry(parent.id)?.status != :has_gap { on.close() }
  }

  <ConditionForm
    key={@added}
    label="New case"
    start=""
    verb="Add"
    may_be_blank={false}
    on.text={on.text(value)}
    on.enter={add([value])}
    on.close={on.close()}
  >
    if parent.cases.is_empty() {
      for variable in if desk.variables.is_empty() { ['n'].list() } else { desk.variables } {
        <p class="usual">
          <span>"Or split " <Math text="{variable}"/> " by"</span>
          for split in UsualSplit.all {
            <button
              type="button"
              class="small"
              aria-label="Split {variable} by {split.label}"
              on.click={add(split.conditions(variable))}
            >
              {split.label}
            </button>
          }
        </p>
      }
      pairs = usual_splits.pairs(desk.variables)
      if not pairs.is_empty() {
        <p class="usual">
          <span>"Or compare"</span>
          for (one, other) in pairs key (one, other) {
            <button
              type="button"
              class="small"
              aria-label="Compare {one} with {other}"
              on.click={add(usual_splits.comparing(one, other))}
            >
              <Math text="{one} with {other}"/>
            </button>
          }
        </p>
      }
    }
  </ConditionForm>
}

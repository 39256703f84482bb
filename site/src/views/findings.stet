// What the page has found out about a case.
import icons { Icon }
import ../rules/budgets { TooHard }
import ../rules/conditions { Condition }
import ../rules/contents { Entry }
import ../rules/drafts
import ../rules/notation
import ../rules/reports { Report }
import ../rules/splits { Overlap }
import ../state/desk
import ../state/probe
import ./explorer { Example }
import ./math { Formula, Formulas }

const overlaps_at_first = 3

// Says whether a parent's cases cover it. `on.fill` hears that the drafted case was added.
pub view Coverage(report: Report, entry: Entry, on.fill) {
  <Overlaps report={report} entry={entry}/>
  match report.status {
    :has_gap => <Gap report={report} entry={entry} on.fill={on.fill()}/>
    :waiting | :complete => <p class="covered">
      <Icon name={icons.check}/>"These cases miss nothing."
    </p>
    :undecided => <p class="note">
      <Icon name={icons.circle_question_mark}/>
      "These conditions are too intricate to check, so this can’t count as complete. Try fewer divisors or alternatives."
    </p>
    else => {}
  }
}

view Gap(report: Report, entry: Entry, on.fill) {
  live branches = report.cases.map(child => child.condition)
  live draft: Condition? = drafts.remaining_case(report.assumptions, @branches) catch TooHard {} {
    none
  }

  fn add_draft(condition: Condition) {
    if not desk.change(:add(report.id, [condition])) { return }
    on.fill()
    if desk.skeleton.find(report.id)?.cases.last() is some(added) {
      Window.focus("reasoning-{added.id}")
    }
  }

  <div class="gap" class.traced={probe.trace.gaps.has(report.id)} id="gap-{report.id}">
    <p class="missed">
      <strong>
        if entry.number.is_empty() { "Missed:" } else { "Missed in {entry.name()}:" }
      </strong>
      for at, point in report.missed key at { <Example point={point}/> }
    </p>
    if @draft is some(remaining) {
      <p class="draft">
        <span>"The remaining case is " <b><Formula condition={remaining}/></b></span>
        <button
          class="small"
          aria-label="Add the remaining case to {entry.name()}"
          on.click={add_draft(remaining)}
        >
          <Icon name={icons.plus}/>"Add it"
        </button>
      </p>
    } else {
      <p>"The remaining case is too intricate to draft."</p>
    }
  </div>
}

view Overlaps(report: Report, entry: Entry) {
  var shows_all = false

  shown = if @shows_all {
    report.overlaps.size
  } else {
    min(report.overlaps.size, overlaps_at_first)
  }

  for overlap in report.overlaps[..shown] key (overlap.earlier, overlap.later) {
    <OverlapNote parent={report} number={entry.number} overlap={overlap}/>
  }
  if shown < report.overlaps.size {
    <p class="note">
      <span>
        "And {(report.overlaps.size - shown).with_noun("more overlap", "more overlaps")}."
      </span>
      <button class="link" on.click={@shows_all = true}>
        "Show all {report.overlaps.size} overlaps"
      </button>
    </p>
  }
  if report.may_hide_overlaps {
    <p class="note">
      <Icon name={icons.circle_question_mark}/>
      "These cases are too intricate to check for overlaps."
    </p>
  }
}

view OverlapNote(parent: Report, number: Str, overlap: Overlap) {
  live earlier = contents.child_number(number, overlap.earlier)
  live later = contents.child_number(number, overlap.later)
  live rest = trimmed(parent, overlap)

  <p class="note overlap">
    <Icon name={icons.blend}/>
    <span>
      "Cases {@earlier} and {@later} both cover "
      <Example point={overlap.example}/>
    </span>
    if @rest is some((id, condition)) {
      <button
        class="link"
        aria-label="Trim case {@later} away from case {@earlier}"
        data-tip="Change it to {notation.condition(condition)}"
        on.click={desk.change(:recondition(id, condition))}
      >
        "Trim case {@later}"
      </button>
    }
  </p>
}

// The later case's id, and the condition that would end the overlap.
fn trimmed(parent: Report, overlap: Overlap) -> (Int, Condition)? {
  later = try parent.cases.get(overlap.later)
  earlier = try parent.cases.get(overlap.earlier)
  rest = drafts.trimmed(parent.assumptions, later.condition, earlier.condition) catch TooHard {} {
    none
  }

  (later.id, try rest)
}

pub view Impossible(report: Report) {
  live clash = drafts.conflict(report.assumptions)

  <p class="note impossible">
    <Icon name={icons.ban}/>
    <span>
      if @clash.size > 1 { "No integers satisfy all of these: " } else { "No integers satisfy " }
      <Formulas conditions={@clash}/>
      ". There’s nothing to prove here."
    </span>
  </p>
}

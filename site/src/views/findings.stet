// What the page has found out about a case.
import icons { Icon }
import ../rules/contents { Entry }
import ../rules/drafts
import ../rules/notation
import ../rules/reports { Report }
import ../state/desk
import ./math { Formulas, Math }

// Says whether a parent's cases cover it.
pub view Coverage(report: Report, entry: Entry) {
  match report.status {
    :has_gap => <Gap report={report} entry={entry}/>
    :waiting | :complete => <p class="covered">
      <Icon name={icons.check}/>"These cases miss nothing."
    </p>
    :undecided => <p class="note">
      <Icon name={icons.circle_question_mark}/>
      "These conditions are too intricate to check, so this can’t count as complete. Try fewer divisors or alternatives."
    </p>
    else => {}
  }
}

view Gap(report: Report, entry: Entry) {
  <div class="gap">
    <p class="missed">
      <strong>
        if entry.number.is_empty() { "Missed:" } else { "Missed in {entry.name()}:" }
      </strong>
      for at, point in report.missed key at {
        <Math text={notation.point(point, desk.variables)}/>
      }
    </p>
  </div>
}

pub view Impossible(report: Report) {
  live clash = drafts.conflict(report.assumptions)

  <p class="note impossible">
    <Icon name={icons.ban}/>
    <span>
      if @clash.size > 1 { "No integers satisfy all of these: " } else { "No integers satisfy " }
      <Formulas conditions={@clash}/>
      ". There’s nothing to prove here."
    </span>
  </p>
}

// The nested cases.
import ../rules/contents { Entry }
import ../rules/reports { Report }
import ../state/desk
import ./badge { Badge }
import ./findings { Coverage, Impossible }
import ./math { Formula, Formulas }

// All that comes under a case's heading. The whole proof has one of these too.
pub view Body(report: Report) {
  <p class="reasoning">{desk.reasoning(report.id)}</p>
  if report.status == :impossible { <Impossible report={report}/> }
  if not report.cases.is_empty() {
    <ul class="cases">
      for child in report.cases {
        <li><CaseView report={child}/></li>
      }
    </ul>
    <Coverage report={report}/>
  }
}

view CaseView(report: Report) {
  entry = desk.entry(report.id) else return
  inherited = report.assumptions[..report.assumptions.size - 1].filter(it => not it.is_always())

  <section class="case" id="case-{report.id}" data-status={report.status}>
    <header>
      <Badge entry={entry}/>
      <h3><Formula condition={report.condition}/></h3>
      if not inherited.is_empty() {
        <span class="given">"given " <Formulas conditions={inherited}/></span>
      }
      <Standing entry={entry}/>
    </header>
    <div class="body"><Body report={report}/></div>
  </section>
}

view Standing(entry: Entry) {
  <span class="standing" data-status={entry.status}>
    match entry.status {
      :impossible => "Impossible"
      :unproved => "Not marked"
      :marked => "Marked proved"
      :has_gap => "Has a gap"
      :waiting => "In progress"
      :complete => "Complete"
      :undecided => "Undecided"
    }
  </span>
}

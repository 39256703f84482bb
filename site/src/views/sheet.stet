// The proof, laid out like a page of a paper.
import ../rules/notation
import ../state/desk
import ./math { Formula, Math }
import ./outline { Body }

pub view Sheet() {
  <article class="paper panel" id="case-0">
    <div class="theorem">
      <h2>"Theorem"</h2>
      <p class="statement">{desk.proof.statement}</p>
      <Hypothesis/>
    </div>
    <h2>"Proof"</h2>
    <Body report={desk.report}/>
  </article>
}

view Hypothesis() {
  live names = desk.variables.map(variable => "{variable}")

  <p class="hypothesis">
    if not @names.is_empty() {
      "Let "
      <Math text={notation.listed(@names)}/>
      if @names.size == 1 { " be an integer" } else { " be integers" }
      if not desk.report.condition.is_always() {
        " such that "
        <Formula condition={desk.report.condition}/>
      }
      "."
    }
  </p>
}

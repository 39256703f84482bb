// The verdict, and what's left to do.
import ../state/desk

pub view VerdictPanel() {
  live gaps = desk.entries.filter(entry => entry.status == :has_gap)
  live unproved = desk.entries.filter(entry => entry.status == :unproved)
  live marked = desk.entries.count(entry => entry.status == :marked)

  <section class="verdict panel" data-verdict={desk.verdict} aria-label="Verdict">
    <div role="status">
      <h2>"{desk.verdict.headline}."</h2>
      <p>{desk.verdict.detail}</p>
    </div>
    if desk.verdict is :missed | :undecided | :covered {
      <div class="to-do">
        if @gaps.first() is some(first) {
          <button class="small gaps" on.click={Window.scroll_into_view("gap-{first.id}")}>
            {@gaps.size.with_noun("gap", "gaps")}
          </button>
        }
        if @unproved.first() is some(first) {
          <button class="small" on.click={Window.focus("reasoning-{first.id}")}>
            "{@unproved.size.with_noun("case", "cases")} to prove"
          </button>
        }
        <span>"{@marked} marked proved"</span>
      </div>
    }
    <small>"The page checks your conditions, never your reasoning."</small>
  </section>
}

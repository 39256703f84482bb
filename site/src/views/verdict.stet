// The answer to the page's own question, and what's left to do.
import ../rules/contents { Entry }
import ../state/desk

table Answer | headline: Str               | detail: Str {
  vacuous    | "Nothing to prove"          | "No integers satisfy the theorem’s assumption."
  unsplit    | "No cases yet"              | "Split the proof, and the page will look for integers that you’ve missed."
  missed     | "Not yet"                   | "Some integers slip between your cases."
  undecided  | "Can’t tell"                | "Some conditions are too intricate for the page to check."
  covered    | "Covered, but not finished" | "No integers are missed. Mark each case once you’ve proved it."
  complete   | "Yes, all covered"          | "No integers are missed, and you’ve marked every possible case as proved."
}

fn answer_for(entries: [Entry]) -> Answer {
  match entries.first()?.status {
    some(:impossible) => :vacuous
    some(:unproved | :marked) => :unsplit
    some(:complete) => :complete
    _ if entries.any(entry => entry.status == :has_gap) => :missed
    _ if entries.any(entry => entry.status == :undecided) => :undecided
    else => :covered
  }
}

pub view Verdict() {
  live answer = answer_for(desk.entries)
  live gaps = desk.entries.filter(entry => entry.status == :has_gap)
  live unproved = desk.entries.filter(entry => entry.status == :unproved)
  live marked = desk.entries.count(entry => entry.status == :marked)

  <section class="verdict panel" data-answer={@answer} aria-label="Verdict">
    <div role="status">
      <h2>"{@answer.headline}."</h2>
      <p>{@answer.detail}</p>
    </div>
    if @answer is :missed | :undecided | :covered {
      <div class="to-do">
        if @gaps.first() is some(first) {
          <button class="small gaps" on.click={Window.scroll_into_view("gap-{first.id}")}>
            {@gaps.size.with_noun("gap", "gaps")}
          </button>
        }
        if @unproved.first() is some(first) {
          <button class="small" on.click={Window.focus("reasoning-{first.id}")}>
            "{@unproved.size.with_noun("case", "cases")} to prove"
          </button>
        }
        <span>"{@marked} marked proved"</span>
      </div>
    }
    <small>"The page checks your conditions, never your reasoning."</small>
  </section>
}

// The one way that work is limited. A function that may take long has an `edit budget` parameter,
// and pays from that as it goes, so that it's given up at the same point on any machine. A draft or
// a trim passes `of(steps)`. A verdict or an edit passes `unlimited()`.
//
// A step is about as much work as trying one comparison on one integer. Each caller sets its own
// price, by what its work was measured to take in a browser.
import ./conditions { Fact, Rule }

// The question is too large to answer while someone waits. It's never taken for a yes or a no.
pub data TooHard {}

// What it costs to start on a list of rules, however short it is.
pub const overhead = 50

// Trying a fact at a point has to look up its variables, so it costs this many times as much as
// trying its rule on an integer.
pub const lookup_factor = 10

pub type Budget { steps_left: Int? }

pub fn of(steps: Size) -> Budget { Budget { steps_left: steps } }

pub fn unlimited() -> Budget { Budget { steps_left: none } }

pub fn Budget.spend(edit self, steps: Int) {
  left = @steps_left else return
  if steps > left { fail TooHard {} }
  @steps_left = left - steps
}

// Pays for going through these facts some number of times.
pub fn Budget.spend_on(edit self, facts: [Fact], times: Int) {
  if @steps_left is not none {
    @spend(overhead + times * facts.sum(fact => steps_for(fact.rule)))
  }
}

// Pays for trying these facts at some number of points.
pub fn Budget.spend_on_trying(edit self, facts: [Fact], points: Int) {
  @spend_on(facts, times: lookup_factor * points)
}

// Pays for comparing each of these facts with one that has this rule.
pub fn Budget.spend_on_comparing(edit self, facts: [Fact], rule: Rule, times: Int = 1) {
  @spend_on(facts, times: times * steps_for(rule))
}

// What it costs to try a rule on an integer. A remainder takes a division, and a look through its
// list.
pub fn steps_for(rule: Rule) -> Int {
  match rule {
    :compare(_, _) => 1
    :leaves(listed) | :avoids(listed) => 2 + listed.values.size / 8
  }
}

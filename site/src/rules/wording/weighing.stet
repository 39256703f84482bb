// Chooses between two wordings.
import ../conditions { Clause }

// Roughly how much there is to read. The weights make "n ≢ 0 (mod 3)" lighter than
// "n ≡ 1, 2 (mod 3)", but heavier than "n ≡ 3 (mod 4)".
pub fn weight(clauses: [Clause]) -> Int {
  clauses.sum(clause => {
    clause.sum(fact => match fact.rule {
      :compare(_, _) => 10
      :leaves(listed) => 6 + 4 * listed.values.size
      :avoids(listed) => 9 + 4 * listed.values.size
    })
  })
}

// How a condition is saved, in the browser and in links. It's a part of conditions.stet, since only
// a type's own module can say that.
part of conditions

pub Condition is Json

// A fact is saved with just one of these optional fields. A relation has no `rule`, so that an
// earlier version of the page finds a < b unreadable, and can't take it for a < 0.
pub data SavedFact { variable: Char, rule: Rule?, plus: Relation?, minus: Relation? }
pub data Relation { variable: Char, rule: Rule }

pub Fact is StandIn {
  fn stand_in(self) -> SavedFact {
    blank = SavedFact { variable: @term.first(), rule: none, plus: none, minus: none }
    match @term {
      :alone(_) => SavedFact { ..blank, rule: @rule }
      :sum(_, variable) => SavedFact { ..blank, plus: Relation { variable, rule: @rule } }
      :difference(_, variable) => SavedFact { ..blank, minus: Relation { variable, rule: @rule } }
    }
  }

  fn from_stand_in(take saved: SavedFact) -> Fact? {
    if saved.rule is some(rule) { return Fact { term: :alone(saved.variable), rule } }
    other = try (saved.plus else saved.minus)
    if other.variable == saved.variable { return none }
    (one, two) = (saved.variable, other.variable)
    Fact {
      term: if saved.plus is none { :difference(one, two) } else { :sum(one, two) },
      rule: other.rule,
    }
  }
}

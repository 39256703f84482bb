// Rebuilds the cases below a parent so that one variable is split first. Nothing here is trusted,
// since reorder.stet checks the result.
//
// The variable's values are sorted into classes that no fact about it alone tells apart. Each class
// becomes a case, and gets a copy of the old outline with all that the class decides taken out.
import ./budgets { Budget, TooHard }
import ./cases { Case }
import ./conditions { Clause, Condition, Fact }
import ./notation
import ./paragraphs
import ./regions { Region }
import ./wording

const max_classes = 1000

// The values that share one copy of the outline.
data Group { values: Region, outline: Case }

// `allowed` is the region that the parent admits. The new cases' ids aren't unique.
pub fn regroup(parent: Case, allowed: Region, variable: Char) -> Case {
  var budget = budgets.unlimited()
  var line = values_in(allowed, variable, edit budget)
  stem = Case { condition: conditions.always(), cases: parent.cases }
  var groups = List<Group>()
  own_facts = parent.facts_below().filter(fact => fact.term == :alone(variable))
  for values in classes(line, own_facts, edit budget) {
    value = values.example()?.at(variable) else continue
    reached = allowed.within(values.condition(), edit budget)

    // A relation may rule a class out, and then the others' wording needn't.
    if reached.is_empty() { line = line.outside(values.condition(), edit budget) }
    outline = restricted(stem, reached, variable, value, edit budget) else continue
    if edit groups.first_where(group => group.outline == outline) is some(group) {
      group.values.add_all(values, edit budget)
    } else {
      groups.push(Group { values, outline })
    }
  }

  cases = groups.map(it => Case {
    ..it.outline,
    condition: wording.describe(it.values, line, regions.max_blocks, edit budget),
  })

  Case { ..parent, reasoning: with_leftovers(parent, cases), cases }
}

// The values that the region's facts about this variable alone leave it.
fn values_in(region: Region, variable: Char, edit budget: Budget) -> Region {
  clauses = region.blocks.map(block => block.facts.filter(fact => fact.term == :alone(variable)))
  regions.everything().within(Condition { clauses }, edit budget)
}

fn classes(line: Region, facts: [Fact], edit budget: Budget) -> List<Region> {
  var found: List<Region> = [line]
  for fact in facts {
    found = found.flat_map(class => {
      halves = [
        class.within_clause([copy fact], edit budget),
        class.within_clause([fact.opposite()], edit budget),
      ]
      if halves.any(half => half.is_empty()) { [class].list() } else { halves.list() }
    })

    if found.size > max_classes { fail TooHard {} }
  }

  found
}

// What's left of a case when the variable has this value. It's none if no integers get from here to
// the bottom of the outline, so what was a gap stays one.
fn restricted(
  case: Case,
  inherited: Region,
  variable: Char,
  value: Int,
  edit budget: Budget,
) -> Case? {
  allowed = inherited.within(case.condition, edit budget)
  if allowed.is_empty() { return none }
  rest = substituted(case.condition, variable, value)
  untied = without_settled_ties(rest, inherited, variable, edit budget)

  // A case that stays has to say something, even if that's nothing new.
  condition = if rest.is_always() {
    case.condition
  } else if untied.is_always() {
    rest
  } else {
    untied
  }

  if case.cases.is_empty() { return Case { ..case, condition } }

  cases = case.cases.filter_map(child => restricted(child, allowed, variable, value, edit budget))
  if cases.is_empty() { return none }

  // A split into one case that covers everything is no split, so that case is folded in.
  if cases is [only] and allowed.outside(only.condition, edit budget).is_empty() {
    return Case {
      ..only,
      condition,
      reasoning: paragraphs.joined([case.reasoning, only.reasoning]),
    }
  }

  Case { ..case, condition, is_marked: false, cases }
}

fn substituted(condition: Condition, variable: Char, value: Int) -> Condition {
  clauses = condition.clauses
    .filter(clause => clause.all(fact => fact.term != :alone(variable) or fact.rule.holds(value)))
    .map(clause => clause.filter(fact => fact.term != :alone(variable)))
  Condition { clauses }
}

// Leaves out each fact that ties the variable to another but says nothing new in this region, and
// each alternative that has such a tie and is impossible.
fn without_settled_ties(
  condition: Condition,
  inherited: Region,
  variable: Char,
  edit budget: Budget,
) -> Condition {
  var clauses = List<Clause>()
  for clause in condition.clauses {
    if clause.any(fact => fact.term.ties(variable)) and not inherited.meets(clause, edit budget) {
      continue
    }

    clauses.push(clause.filter(fact => {
      not fact.term.ties(variable) or inherited.meets([fact.opposite()], edit budget)
    }))
  }

  Condition { clauses }
}

// An impossible case has no place in the new outline, so what was written in it moves up to the
// parent. A mirror's preface doesn't, since there it would apply to every case.
fn with_leftovers(parent: Case, new_cases: [Case]) -> Text {
  kept = new_cases
    .flat_map(case => case.flattened())
    .map(case => paragraphs.without_prefaces(case.reasoning))
  var parts: List<Text> = [parent.reasoning]
  for case in parent.cases.flat_map(child => child.flattened()) {
    words = paragraphs.without_prefaces(case.reasoning)
    if words.is_blank() or kept.any(text => paragraphs.has_whole(text, words)) { continue }
    parts.push("From the case “{notation.condition(case.condition)}”: {words}")
  }

  paragraphs.joined(parts)
}

fn saved(fact: Fact) -> Text {
  json.encode(Condition { clauses: [[fact]] }).replace(`{"clauses":[[`, "").replace(`]]}`, "")
}

fn from_saved(fact: Str) -> Fact? {
  json.try_decode<Condition>(`{"clauses":[[` + fact + `]]}`)?.facts().first()
}

test "a fact about one variable is saved as it always was" {
  text = `{"variable":"a","rule":{"compare":["less",0]}}`
  negative = Fact { term: :alone('a'), rule: :compare(:less, 0) }
  expect saved(negative) == text and from_saved(text) == negative
}

test "a relation is saved in a form that can't be taken for a fact about one variable" {
  less = Fact { term: :difference('a', 'b'), rule: :compare(:less, 0) }
  text = `{"variable":"a","minus":{"variable":"b","rule":{"compare":["less",0]}}}`
  expect saved(less) == text and from_saved(text) == less
  expect from_saved(text.replace("minus", "plus"))?.term == Term.sum('a', 'b')
  expect from_saved(text.replace("minus", "minis")) is none
  expect from_saved(text.replace(`"b"`, `"a"`)) is none
}

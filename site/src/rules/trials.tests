import ./parser { parse }

// Whether a trial finds the one point that has every variable at this value.
fn finds(letters: Str, value: Int) -> Bool {
  variables = letters.chars.list()
  branches = variables.map(variable => parse("{variable} != {value}"))
  not missed([], branches, variables, 3).is_empty()
}

test "a trial goes as far as README.md says" {
  (letters, far) = each(("n", 100), ("ab", 20), ("abc", 6), ("abcd", 3), ("abcdefg", 1))
  expect finds(letters, far) and finds(letters, -far) and not finds(letters, far + 1)
}

test "variables after the seventh are tried only at 0" {
  expect finds("abcdefghijklmnopqrstuvwxyz", 0) and not finds("abcdefgh", 1)
}

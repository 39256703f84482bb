import ./notation

fn written(label: Str) -> List<Text> {
  split = UsualSplit.all.first_where(it => it.label == label) else panic("there's no such split")
  split.conditions('k').map(it => notation.condition(it))
}

test "each ready-made split is the one that its label names" {
  expect written("sign") == ["k < 0", "k = 0", "k > 0"]
  expect written("parity") == ["k is even", "k is odd"]
  for divisor in 3..=6 {
    expect written("mod {divisor}") == List.filled_by(divisor, it => "k ≡ {it} (mod {divisor})")
  }
}

test "each pair of two or three variables can be compared" {
  expect comparing('x', 'y').map(it => notation.condition(it)) == ["x < y", "x = y", "x > y"]
  expect pairs(['a', 'b', 'n']) == [('a', 'b'), ('a', 'n'), ('b', 'n')]
  expect pairs(['a']).is_empty() and pairs(['a', 'b', 'c', 'd']).is_empty()
}

import ./notation

fn written(label: Str) -> List<Text> {
  split = UsualSplit.all.first_where(it => it.label == label) else panic("there's no such split")
  split.conditions('k').map(it => notation.condition(it))
}

test "each ready-made split is the one that its label names" {
  expect written("sign") == ["k < 0", "k = 0", "k > 0"]
  expect written("parity") == ["k is even", "k is odd"]
  for divisor in 3..=6 {
    expect written("mod {divisor}") == List.filled_by(divisor, it => "k ≡ {it} (mod {divisor})")
  }
}

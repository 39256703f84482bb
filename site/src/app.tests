import test_tabs { css, open_tab }

with test_tabs

test "the first visit shows a proof that has lost some cases" {
  tab = open_tab("/")
  expect tab.texts(css(".hypothesis p")) == ["Let a and b be integers."]
  expect tab.texts(css(".case h3")) == ["a > 0", "b ≥ 0", "b < 0", "a < 0", "b > 0", "b < 0"]
  expect tab.texts(css(".case .case-number")) == ["1", "1.1", "1.2", "2", "2.1", "2.2"]
  expect tab.texts(css(".given")) == ["given a > 0", "given a > 0", "given a < 0", "given a < 0"]
  expect tab.texts(css(".missed .math"))
    == ["a = −1, b = 0", "a = −2, b = 0", "a = −3, b = 0", "a = 0, b = 0"]
}

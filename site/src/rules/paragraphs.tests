test "only Mirror's own sentence is taken out of some reasoning, wherever it stands" {
  for (text, rest) in [
    ("#", ""),
    ("#\n\n  Words.\n\n\nMore. ", "  Words.\n\n\nMore. "),
    ("Swap B and α in what follows.\n\n#\n\nWords.", "Words."),
    ("Above.\n\n#\n\nWords.", "Above.\n\nWords."),
    ("#\nWords.", "Words."),
    ("No. # Words.", "No. Words."),
    ("No. #\n\nWords.", "No.\n\nWords."),
  ] {
    expect without_prefaces(text.replace("#", "Swap a and b in what follows.")) == rest
  }

  for text in [
    "Swap a and b in Lemma 2.",
    "Swap 1 and 2 in what follows.",
    "“Swap a and b in what follows.”",
  ] {
    expect without_prefaces(text) == text
  }
}

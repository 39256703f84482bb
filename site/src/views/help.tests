import ../rules/parser

test "every condition in the help can be read" {
  for (_, samples) in spellings {
    for sample in samples { expect not parser.parse(sample).facts().is_empty() }
  }
}

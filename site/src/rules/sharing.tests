import ./review
import ./samples { CaseSketch, Sketch, outline, undecidable }

test "the copied text numbers nested cases, and shows each one's status and gap" {
  proof = Proof("It holds.", outline("""
    c > 0
      a >= 0: First.
        b odd
          b > 0: Done. ✓
        b even
      a < 0
        {undecidable('a')} or a >= -100 ✓
    """))

  expect to_text(proof, review.review(proof.root)) == """
    Theorem. It holds.
    Assume c > 0.

    Proof. [In progress]
    Case 1: a ≥ 0. [In progress]
      First.
      Case 1.1: b is odd. [Has a gap]
        Case 1.1.1: b > 0. [Marked proved]
          Done.
        MISSED: for example, a = 0, b = −1, c = 1.
      Case 1.2: b is even. [Not marked]
    Case 2: a < 0. [Undecided]
      Case 2.1: (a ≡ 5 (mod 997) and a ≡ 7 (mod 991)) or a ≥ −100. [Undecided]

    The conditions were checked by machine. The written reasoning was not.
    """
}

test "a link holds the whole proof" (
  statement: Text,
  assumption: Sketch?,
  sketches: List<CaseSketch>,
) {
  proof = Proof(statement, samples.generated(assumption, sketches))
  expect from_fragment(to_fragment(proof)) == proof
}

test "a link that has already been sent still opens" {
  sent = [
    "proof=eyJzdGF0ZW1lbnQiOiJJcyBpdD8iLCJyb290Ijp7ImlkIjowLCJjb25kaXRpb24iOnsiY2xhdXNlcyI6W1t7",
    "InZhcmlhYmxlIjoibiIsInJ1bGUiOnsiY29tcGFyZSI6WyJncmVhdGVyIiwwXX19XV19LCJyZWFzb25pbmciOiIiLC",
    "Jpc19tYXJrZWQiOmZhbHNlLCJjYXNlcyI6W3siaWQiOjEsImNvbmRpdGlvbiI6eyJjbGF1c2VzIjpbW3sidmFyaWFi",
    "bGUiOiJuIiwicnVsZSI6eyJhdm9pZHMiOnsiZGl2aXNvciI6MywidmFsdWVzIjpbMF19fX1dXX0sInJlYXNvbmluZy",
    "I6Illlcy4iLCJpc19tYXJrZWQiOnRydWUsImNhc2VzIjpbXX1dfX0",
  ]

  expect from_fragment(sent.join("")) == Proof("Is it?", outline("n > 0\n  3 ∤ n: Yes. ✓"))
}

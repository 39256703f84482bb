import ./changes { Change, Refusal }
import ./proofs { Proof }
import ./samples { CaseSketch, Sketch, fate, outline, undecidable }

const a_and_b = Swap { one: 'a', other: 'b' }

fn mirrored(text: Str, id: Int) -> Text {
  samples.written(Proof("", outline(text)).after(:mirror(id, a_and_b)).root)
}

test "the copy comes directly after a nested case, and what it inherits isn't swapped" {
  before = """
    a > 0: Top.
      b < 9: Parent.
        a < b: Take a multiple of b.
          a is odd: One.
            c = a
          a is even: Two.
        a = b: Last.
      b ≥ 9
    """

  expect mirrored(before, 2) == """
    a > 0: Top.
      b < 9: Parent.
        a < b: Take a multiple of b.
          a is odd: One.
            c = a
          a is even: Two.
        b < a: Swap a and b in what follows. / Take a multiple of b.
          b is odd: One.
            c = b
          b is even: Two.
        a = b: Last.
      b ≥ 9
    """
}

test "the copy asks for the swap just if there's reasoning in it, at any depth" {
  expect mirrored("always: Top.\n  a < b\n    a > 0", 1).ends_with("\n  b < a\n    b > 0")
  expect mirrored("always\n  a < b\n    a > 0\n      a > 1: Deep.", 1)
    .ends_with("\n  b < a: Swap a and b in what follows.\n    b > 0\n      b > 1: Deep.")

  spaced = Proof("", outline("always\n  a < b")).after(:write(1, " \n"))
  expect spaced.after(:mirror(1, a_and_b)).root.cases[1].reasoning == " \n"
}

test "a mark isn't copied to integers that weren't proved" {
  expect mirrored("always\n  a < b ✓", 1) == "always\n  a < b ✓\n  b < a"
  expect mirrored("always\n  a ≤ b ✓\n  a > b", 1) == "always\n  a ≤ b ✓\n  b ≤ a\n  a > b"
  expect mirrored("always\n  a ≤ b\n    a < b ✓\n    a = b ✓", 1)
    .ends_with("\n  b ≤ a\n    b < a\n    b = a ✓")

  // Neither an impossible case's mark nor a split one's has proved anything.
  expect mirrored("a > 0\n  a < 0 and b > 0 ✓\n  b < 0 ✓\n    b = −1", 1)
    .contains("\n  b < 0 and a > 0\n")
}

test "a mark is copied if its integers were proved, wherever that was" {
  expect mirrored("always\n  a + b > 0 ✓", 1) == "always\n  a + b > 0 ✓\n  a + b > 0 ✓"
  expect mirrored("always\n  a < b ✓\n  a ≥ b ✓", 1).contains("b < a ✓")
  expect mirrored("always\n  c > 0\n    a < b ✓\n  c ≥ 0\n    a > b ✓", 2).contains("b < a ✓")
  expect mirrored("always\n  c > 0\n    a < b ✓\n  c > 1\n    a > b ✓", 2).contains("b < a\n")
  expect mirrored("a > 0\n  b < 0 ✓", 1).ends_with("a < 0 ✓")
}

test "an intricate case loses its own mark in the copy, and costs no other case its mark" {
  hard = undecidable('a')
  expect mirrored("always\n  {hard} and b > 0 ✓", 1).lines().map(line => line.ends_with("✓"))
    == [false, true, false]
  expect mirrored("always\n  {hard} ✓\n  {hard}\n    b > 0 ✓\n  a = b ✓", 4).ends_with("b = a ✓")
}

// Judges a copy by trying every point. `unproved` has those that the copy inherits, and that
// reached no mark before.
fn expect_mirror(original: Case, image: Case, unproved: [Point]) {
  for point in samples.points() {
    exchanged = Point {}.moved('a', point.at('b')).moved('b', point.at('a'))
    expect image.condition.holds(point) == original.condition.holds(exchanged)
  }

  gained = unproved.filter(point => image.condition.holds(point))
  expect image.is_marked == (original.is_marked and gained.is_empty())
  expect image.reasoning.ends_with(original.reasoning) and image.cases.size == original.cases.size
  for at, child in original.cases { expect_mirror(child, image.cases[at], gained) }
}

fn expect_mirrors_below(before: Proof, parent: Case, unproved: [Point]) {
  inherited = unproved.filter(point => parent.condition.holds(point))
  for at, original in parent.cases {
    after = before.after(:mirror(original.id, a_and_b))
    image = (after.root.find(parent.id) else panic("the parent has gone")).cases[at + 1]
    expect_mirror(original, image, inherited)
    expect after.after(:remove(image.id)).root.find(parent.id)?.cases == parent.cases
    expect_mirrors_below(before, original, inherited)
  }
}

test "any case's copy has the exchanged integers, and loses just the marks that it must" (
  assumption: Sketch?,
  sketches: List<CaseSketch>,
) {
  set_time_limit(120s)
  before = Proof("", samples.generated(assumption, sketches))
  unproved = samples.points().filter(point => not fate(before.root, point).is_marked)
  expect_mirrors_below(before, before.root, unproved)
}

test "the whole proof can't be mirrored, and nor can a case that has gone" {
  expect mirrored("a < b\n  a > 0", each(0, 2)) fails Refusal.no_such_case
}

test "a case as deep as any can be is mirrored" {
  chain = List.filled_by(8, at => "\n{"  ".repeat(at + 1)}a > b + {at}").join("")
  expect mirrored("always{chain}", each(1, 8)).ends_with("\n{"  ".repeat(8)}b > a + 7")
}

type Edit = mirror(u8) | reword(u8) | reorder(is_b: Bool)

test "however cases are mirrored and reordered, no words are lost, and no swap moves up" (
  assumption: Sketch,
  sketches: List<CaseSketch>,
  edits: List<Edit>,
) {
  set_time_limit(120s)
  var proof = Proof("", samples.generated(assumption, sketches))
  for at, edit_made in [Edit.mirror(0)] + edits[..min(edits.size, 4)] + [Edit.reorder(true)] {
    below = proof.root.flattened()[1..].list()
    if below.is_empty() { return }
    change: Change = match edit_made {
      :mirror(seed) => :mirror(below[seed % below.size].id, a_and_b)
      :reword(seed) => {
        case = below[seed % below.size]
        :write(case.id, case.reasoning.replace("<", "<{at}."))
      }
      :reorder(is_b) => :split_first_on(0, if is_b { 'b' } else { 'a' })
    }

    proof = proof.after(change) catch _ { continue }
    if edit_made is not :reorder(_) { continue }
    expect not proof.root.reasoning.contains("Swap")
    for words in below.flat_map(case => case.reasoning.words().list()) {
      if words.starts_with("<") { expect samples.written(proof.root).contains(words) }
    }
  }
}

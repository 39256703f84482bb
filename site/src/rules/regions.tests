import ./notation
import ./parser { parse }
import ./samples { Sketch }

fn region(text: Str) -> Region {
  var budget = budgets.unlimited()
  everything().within(parse(text), edit budget)
}

fn examples_of(text: Str, variables: [Char]) -> List<Text> {
  var budget = budgets.unlimited()
  region(text).examples(variables, 3, edit budget).map(point => notation.point(point, variables))
}

test "examples are small, and all different" {
  expect examples_of("n odd", ['n']) == ["n = 1", "n = −1", "n = 3"]
  expect examples_of("n > 50 or n = -4", ['n']) == ["n = −4", "n = 51", "n = 52"]
  expect examples_of("a = 2 and 0 < b < 3", ['a', 'b']) == ["a = 2, b = 1", "a = 2, b = 2"]
  expect examples_of("n > 3 and n < 4", ['n']) == []
}

test "regions are compared by their points, and not by how they're written" {
  var budget = budgets.unlimited()
  expect region("2 | n and 3 | n").equals(region("6 | n"), edit budget)
  expect region("4 | n").is_inside(region("n even"), edit budget)
  expect not region("n even").equals(region("4 | n"), edit budget)
}

test "a region with too many pieces is given up on" {
  var budget = budgets.unlimited()
  many = "a = 1, 2, 3, 4, 5, 6, 7, 8, 9, 10, 11"
  plane = region(many).within(parse(many.replace("a", "b")), edit budget)
  expect plane.within(parse(many.replace("a", "c")), edit budget) fails TooHard {}
}

test "a region has the points that its conditions allow" (kept: Sketch, cut: Sketch, more: Sketch) {
  var budget = budgets.unlimited()
  (first, second, third) = (kept.condition(), cut.condition(), more.condition())
  rest =
    everything().within(first, edit budget).outside(second, edit budget).outside(third, edit budget)
  wanted =
    samples.points().filter(p => first.holds(p) and not second.holds(p) and not third.holds(p))
  expect samples.points().filter(point => rest.has(point)) == wanted
  expect rest.is_empty() == wanted.is_empty()
}

// The limit on blocks is for sets that really are intricate, so saying a thing twice mustn't use it
// up.
test "a region takes no more blocks for being given the same integers again" (sketch: Sketch) {
  var budget = budgets.unlimited()
  once = everything().within(sketch.condition(), edit budget)
  var joined = copy once
  joined.add_all(once, edit budget)
  expect joined.blocks.size == once.blocks.size

  // Three facts make at most seven combinations, however often they're assumed.
  var nested = copy once
  for _ in 0..8 { nested = nested.within(sketch.condition(), edit budget) }
  expect nested.blocks.size <= 7
}

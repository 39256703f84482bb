import ./samples { outline }

fn line_for(text: Str) -> Viewport { around(outline(text), Point {}, 'n', none) }

test "a number line is wrapped so that remainders line up" {
  expect line_for("always\n  n > 0") == :line('n', -40, 10)
  expect line_for("always\n  n mod 3 = 1") == :line('n', -48, 12)
  expect line_for("always\n  n mod 7 = 1").columns() == 14
  expect line_for("always\n  n mod 36 = 1").columns() == 12
  expect line_for("always\n  n mod 997 = 1").columns() == 10
}

test "the viewport leans toward what the theorem allows" {
  expect line_for("n >= 0") == :line('n', -10, 10)
  expect around(outline("a >= 0 and b <= 0"), Point {}, 'a', 'b') == :plane('a', 'b', -2, -10)
}

test "the anchor is always in view" (x: i32, y: i32, is_plane: Bool) {
  anchor = Point {}.moved('a', x).moved('b', y)
  viewport = around(outline("a > 3 and 3 | b"), anchor, 'a', if is_plane { 'b' } else { none })
  expect viewport.shows(anchor) and viewport.points(anchor).has(anchor)
}

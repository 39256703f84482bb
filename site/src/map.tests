// The map, and following integers through the outline.
import test_tabs { css, open_tab }
import ./helpers { enter, open_from_menu }

with test_tabs

fn square(point: Str) -> Text { css(".square[title=\"{point}\"]") }

test "the map shows each case's quadrant, and the lines between them that are missed" {
  tab = open_tab("/")
  var expected = List<Text>()
  for b in reverse -6..7 {
    for a in -6..7 {
      on_the_right = if b >= 0 { "1.1" } else { "1.2" }
      on_the_left = if b > 0 { "2.1" } else if b < 0 { "2.2" } else { "?" }
      expected.push(if a > 0 { on_the_right } else if a < 0 { on_the_left } else { "?" })
    }
  }

  expect tab.texts(css(".squares .square")) == expected
  expect tab.texts(css(".axis.across span")).join(" ") == "−6 −5 −4 −3 −2 −1 0 1 2 3 4 5 6"
  expect tab.count(css(".squares .hole")) == 19 and tab.count(css(".squares .solid")) == 114
  tab.click("Mark case 2.2 proved")
  expect tab.count(css(".squares .solid")) == 150
}

test "a square can be followed through the outline" {
  tab = open_tab("/")
  tab.click(square("a = −2, b = 1"))
  expect tab.texts(css(".fate")) == ["a = −2, b = 1 falls in case 2.1."]
  expect tab.texts(css("header.traced .case-number")) == ["2", "2.1"]
  tab.press("down")
  expect tab.texts(css(".fate")) == ["a = −2, b = 0 is missed in case 2."]
  expect tab.attribute(css(".picked"), "title") == "a = −2, b = 0"
  expect tab.texts(css(".gap.traced strong")) == ["Missed in case 2:"]
  tab.click("Stop trying these integers")
  expect tab.count(css(".traced")) == 0
}

test "the map moves to integers that are typed, or to an example that's pressed" {
  tab = open_tab("/")
  tab.type("Value of b", "-500")
  expect tab.attribute(css(".picked"), "title") == "a = 0, b = −500"

  // The map follows each digit for as long as the number stays under a trillion.
  tab.type("Value of b", "9223372036854775807")
  expect tab.attribute(css(".picked"), "title") == "a = 0, b = 922337203685"
  tab.click("a = −3, b = 0")
  expect tab.attribute(css(".picked"), "title") == "a = −3, b = 0"
  expect tab.value("Value of a") == "-3"
}

test "overlaps and integers that are assumed away are drawn as such" {
  tab = open_tab("/")
  tab.click("Add a case to the proof")
  enter(tab, "New case", "a = 1 and b > 3")
  expect tab.count(css(".squares .shared")) == 3
  tab.click(square("a = 1, b = 4"))
  expect tab.texts(css(".fate")) == ["a = 1, b = 4 falls in case 1.1 and case 3."]
  tab.click("Add an assumption")
  enter(tab, "Assumption", "a even")
  expect tab.count(css(".squares .excluded")) == 6 * 13
  expect tab.texts(css(".fate")) == ["a = 1, b = 4 is ruled out by the theorem’s assumption."]
}

test "integers that one case has and another misses are drawn as missed" {
  tab = open_tab("/")
  tab.click("Add a case to the proof")
  enter(tab, "New case", "a = -1")
  expect tab.count(css(".squares .hole")) == 19
  tab.click(square("a = −1, b = 0"))
  expect tab.texts(css(".fate")) == ["a = −1, b = 0 falls in case 3, but is missed in case 2."]
}

test "with three variables the map is a slice" {
  tab = open_tab("/")
  tab.click("Split case 1.1")
  enter(tab, "New case", "c > 0")
  expect tab.count(css(".squares .hole")) == 19 + 42
  tab.type("Value of c", "1")
  expect tab.texts(css(".slice")) == ["at c = 1"] and tab.count(css(".squares .hole")) == 19
  tab.type("Up", "c")
  expect tab.texts(css(".slice")) == ["at b = 0"]
  expect tab.count(css(".squares .hole")) == 7 * 13 + 6 * 6
}

test "pointing at a case fades the rest of the map" {
  tab = open_tab("/")
  tab.hover("b > 0")
  expect tab.count(css(".square.faded")) == 169 - 36
}

test "a field that's left blank changes nothing, and follows the next pick" {
  tab = open_tab("/")
  tab.type("Value of a", "4")
  tab.type("Value of a", "")
  expect tab.texts(css(".fate")) == ["a = 4, b = 0 falls in case 1.1."]
  tab.click(square("a = 2, b = −1"))
  expect tab.value("Value of a") == "2" and tab.value("Value of b") == "-1"
}

test "each axis is labeled with its own variable's values" {
  tab = open_tab("/")
  tab.click("Add an assumption")
  enter(tab, "Assumption", "b >= 20")
  expect tab.texts(css(".axis.up span")).join(" ") == "18 19 20 21 22 23 24 25 26 27 28 29 30"
  expect tab.texts(css(".axis.across span")).first() == "−6"
  expect tab.attribute(css(".squares .square:first-child"), "title") == "a = −6, b = 30"
}

test "each case has a color of its own, which its squares share" {
  tab = open_tab("/")
  badges =
    ["1.1", "1.2", "2.1", "2.2"].map(it => tab.attribute(css(".case-number", text: it), "style"))
  points = ["a = 1, b = 1", "a = 1, b = −1", "a = −1, b = 1", "a = −1, b = −1"]
  expect points.map(point => tab.attribute(square(point), "style")) == badges
  expect badges.all(badge => badges.count(other => other == badge) == 1)
}

test "integers in two cases count as proved if either is marked" {
  tab = open_tab("/")
  tab.click("Add a case to the proof")
  enter(tab, "New case", "a = -1 and b = -1")
  expect tab.texts(css(".squares .shared")) == ["2.2"]
  tab.click("Mark case 3 proved")
  expect tab.texts(css(".squares .shared.solid")) == ["3"]
}

test "another proof starts with nothing picked" {
  tab = open_tab("/")
  tab.type("Value of a", "500")
  open_from_menu(tab, "Sums of two squares")
  expect tab.count(css(".picked")) == 0 and tab.value("Value of a") == "0"
}

// What a printed proof shows.
import test_tabs { BrowserTab, css, open_tab }
import ./helpers { missed, open_from_menu, open_outline, verdict }
import ./rules/samples { outline, undecidable }

with test_tabs

const disclaimer = "The page checks your conditions, never your reasoning."

// About the width of a sheet of A4 inside its margins, and one that's wider than any paper.
const widths = [700, 1400]

fn print(tab: BrowserTab, width: Int) {
  tab.resize(width, 1000)
  tab.set_printing(true)

  // The bar has gone, so the print styles are in force.
  expect not tab.is_visible("New proof")
}

test "a printed proof says that its reasoning wasn't checked, before it says “Complete”" {
  tab = open_tab("/")
  open_from_menu(tab, "Sums of two squares")
  for width in widths {
    print(tab, width)
    expect tab.texts(css(".paper > header .standing")) == ["Complete"]
    expect verdict(tab) == ["Yes, all covered."] and tab.is_visible(disclaimer)

    // It's on the first sheet, however long the proof is.
    sentence = tab.bounding_box(css(".verdict small"))
    expect sentence.height >= 10.0 and sentence.y >= 0.0
    expect sentence.y + sentence.height <= tab.bounding_box(css(".paper")).y
    expect sentence.x >= 0.0 and sentence.x + sentence.width <= F64(width)
  }
}

test "a printed draft shows its gaps, and which cases aren't marked" {
  tab = open_tab("/")
  for width in widths {
    print(tab, width)
    expect verdict(tab) == ["Not yet."] and tab.is_visible(disclaimer)
    expect missed(tab) == [
      "a = −1, b = 0", "a = −2, b = 0", "a = −3, b = 0", "a = 0, b = 0", "a = 0, b = 1",
      "a = 0, b = −1",
    ]
    expect tab.texts(css(".standing")) == ["Has a gap", "Complete", "Has a gap"]
    expect tab.texts(css(".mark"))
      == ["Marked proved", "Marked proved", "Marked proved", "Mark proved"]
  }
}

test "a printed proof doesn't pass off its first three overlaps as all of them" {
  tab = open_outline(outline("always\n  n > 0\n  n > 1\n  n > 2\n  n > 3"))
  print(tab, widths[0])
  expect tab.count(css(".overlap")) == 3 and tab.is_visible("And 3 more overlaps.")
}

test "printing takes away only controls, and every finding still shows" {
  tab = open_outline(outline("""
    n > 0
      n < 9
        n < 5
        n < 6
        n < 7
        n < 8
        n < 0
      n > 8
        {undecidable('n')}
          n <= 100
      n = 1
        n odd
    """))

  findings = css(".note, .gap p, .covered")
  on_screen = tab.texts(findings).size
  print(tab, widths[0])
  expect tab.texts(findings).count(text => not text.is_blank()) == on_screen
}

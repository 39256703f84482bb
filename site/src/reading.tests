// Ways for page tests to read the page and to drive it.
import test_tabs { BrowserTab, css, open_tab }
import ./rules/cases { Case }
import ./rules/proofs { Proof }
import ./rules/sharing

pub fn open_outline(root: Case) -> BrowserTab {
  open_tab("/#{sharing.to_fragment(Proof("", root))}")
}

// Opens the link that was copied, in another browser. A test's tab takes only what follows the
// host.
pub fn open_copied_link(tab: BrowserTab) -> BrowserTab {
  link = tab.copied() else panic("nothing was copied")
  after_scheme = link.cut_text("://").1 else panic("the link doesn't say what site it's on")
  open_tab("/{after_scheme.cut('/').1 else ""}", browser: "phone")
}

pub fn conditions(tab: BrowserTab) -> List<Text> { tab.texts(css(".case h3")) }

pub fn missed(tab: BrowserTab) -> List<Text> { tab.texts(css(".missed .math")) }

// The values in an example such as "a = 1, b = −2".
pub fn values_in(text: Str) -> List<Int> {
  text.replace("−", "-").split(',').list().filter_map(part => part.cut('=').1?.trim().to_int())
}

pub fn missed_values(tab: BrowserTab) -> List<List<Int>> {
  missed(tab).map(text => values_in(text))
}

pub fn enter(tab: BrowserTab, field: Str, text: Str) {
  tab.type(field, text)
  tab.press("enter")
}

pub fn verdict(tab: BrowserTab) -> List<Text> { tab.texts(css(".verdict h2, .to-do > *")) }

pub fn open_from_menu(tab: BrowserTab, title: Str) {
  tab.click("Proofs")
  tab.click(title)
}

// The words of each toast that offers an Undo.
pub fn notices(tab: BrowserTab) -> List<Text> {
  tab.texts(css(".toast")).map(text => text.cut_text("Undo").0.trim())
}

// What the page tests share: ways to open a proof, to work on it, and to read the page back.
import test_tabs { BrowserTab, css, open_tab }
import ./rules/cases { Case }
import ./rules/proofs { Proof }
import ./rules/sharing

// Starts a proof as a student would, by typing any theorem and then the cases.
pub fn new_proof(cases: [Text], theorem: Str = "") -> BrowserTab {
  tab = open_tab("/")
  tab.click("New proof")
  if not theorem.is_empty() { tab.type("Theorem", theorem) }
  add_cases(tab, cases)
  tab
}

// Opens a whole outline at once, from a link.
pub fn open_outline(root: Case) -> BrowserTab {
  open_tab("/#{sharing.to_fragment(Proof("", root))}")
}

// Copies a link to the proof, and opens it in another browser. A test's tab takes only what follows
// the host.
pub fn share_with_friend(tab: BrowserTab) -> BrowserTab {
  tab.click("Share")
  tab.click("Copy a link")
  link = tab.copied() else panic("nothing was copied")
  after_scheme = link.cut_text("://").1 else panic("the link doesn't say what site it's on")
  open_tab("/{after_scheme.cut('/').1 else ""}", browser: "phone")
}

pub fn open_from_menu(tab: BrowserTab, title: Str) {
  tab.click("Proofs")
  tab.click(title)
}

pub fn enter(tab: BrowserTab, field: Str, text: Str) {
  tab.type(field, text)
  tab.press("enter")
}

// The form for a new case has to be open already.
pub fn add_cases(tab: BrowserTab, cases: [Text]) {
  for condition in cases { enter(tab, "New case", condition) }
}

pub fn conditions(tab: BrowserTab) -> List<Text> { tab.texts(css(".case h3")) }

pub fn reasonings(tab: BrowserTab) -> List<Text> {
  tab.texts(css(".case .case-number")).map(number => tab.value("Reasoning for case {number}"))
}

pub fn verdict(tab: BrowserTab) -> List<Text> { tab.texts(css(".verdict h2, .to-do > *")) }

pub fn missed(tab: BrowserTab) -> List<Text> { tab.texts(css(".missed .math")) }

pub fn missed_values(tab: BrowserTab) -> List<List<Int>> {
  missed(tab).map(text => values_in(text))
}

// The values in an example such as "a = 1, b = −2".
pub fn values_in(text: Str) -> List<Int> {
  text.replace("−", "-").split(',').list().filter_map(part => part.cut('=').1?.trim().to_int())
}

pub fn drafts(tab: BrowserTab) -> List<Text> { tab.texts(css(".draft b")) }

// What a gap says in place of a draft.
pub const undrafted = "The remaining case is too intricate to draft."

// The words of each toast that offers an Undo.
pub fn notices(tab: BrowserTab) -> List<Text> {
  tab.texts(css(".toast")).map(text => text.cut_text("Undo").0.trim())
}

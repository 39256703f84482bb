// Ways for page tests to read the page and to drive it.
import test_tabs { BrowserTab, css }

pub fn conditions(tab: BrowserTab) -> List<Text> { tab.texts(css(".case h3")) }

pub fn missed(tab: BrowserTab) -> List<Text> { tab.texts(css(".missed .math")) }

pub fn enter(tab: BrowserTab, field: Str, text: Str) {
  tab.type(field, text)
  tab.press("enter")
}

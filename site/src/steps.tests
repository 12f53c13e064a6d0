// Steps and readings that the page tests share.
import test_tabs { BrowserTab, css }

pub fn equation(tab: BrowserTab) -> Text { tab.texts(css(".masthead .equation dd")).join(" ") }

pub fn warnings(tab: BrowserTab) -> List<Text> { tab.texts(css(".standing li")) }

pub fn fill(tab: BrowserTab, entries: [(Str, Str)]) {
  for (label, text) in entries { tab.type(label, text) }
}

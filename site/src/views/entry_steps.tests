// Steps that the tests of the Entries panel and of its form share.
import test_tabs { BrowserTab, css, open_tab }

pub fn open_entries() -> BrowserTab {
  tab = open_tab("/")
  tab.click("Entries")
  tab
}

pub fn open_without_entries() -> BrowserTab {
  tab = open_entries()
  for name in names(tab) { tab.click("Delete {name}") }
  tab
}

pub fn start_entry(tab: BrowserTab, name: Str, pattern: Str) {
  tab.click("Add an entry")
  tab.type("Name", name)
  tab.type("Repeats", pattern)
}

pub fn names(tab: BrowserTab) -> List<Text> { tab.texts(css(".entry strong")) }

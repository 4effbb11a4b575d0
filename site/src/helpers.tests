import test_tabs { BrowserTab, css, open_tab }

// Opens the example in a known year, so that its dates don't depend on the simulated clock.
pub fn open_example() -> BrowserTab {
  tab = open_tab("/")
  enter(tab, "Leave home", "2031-03-19")
  tab
}

// Types into a field that saves on Enter or when the focus leaves.
pub fn enter(tab: BrowserTab, field: Str, text: Str) {
  tab.type(field, text)
  tab.press("enter")
}

pub fn shortlisted(tab: BrowserTab) -> List<Text> { tab.texts(css("#shortlist .policy b")) }

// What the tests of activities share. It's all about the first stop's field.
import test_tabs { BrowserTab, css }

pub type Exit = enter | tab_key | click_outside | other_part

// A click opens the list with its first activity highlighted, which Enter could then pick. A paste
// alone leaves it closed, so a test of what Enter adds has to start with this.
pub fn open_list(tab: BrowserTab) { tab.click("Activities at stop 1") }

// With no `exit`, she stays in the field.
pub fn type_activity(tab: BrowserTab, text: Str, exit: Exit? = none) {
  tab.type("Activities at stop 1", text)
  if exit is some(way) { finish_entry(tab, way) }
}

pub fn paste_activity(tab: BrowserTab, text: Str) { tab.paste("Activities at stop 1", text) }

pub fn finish_entry(tab: BrowserTab, exit: Exit) {
  match exit {
    :enter => tab.press("enter")
    :tab_key => tab.press("tab")
    :click_outside => tab.click(css("h1"))
    :other_part => for part in ["Mishaps", "Trip"] { tab.click(part) }
  }
}

pub fn first_activities(tab: BrowserTab) -> List<Text> {
  tab.texts(css(".stops li:first-of-type .chip")).map(it => it.replace(" ×", ""))
}

pub fn notes(tab: BrowserTab) -> List<Text> { tab.texts(css(".uncounted")) }

// It has 42 characters, which is too many for an activity.
pub const cliffs = "Paragliding off the cliffs above Lake Biwa"

import test_tabs { BrowserTab, css, open_tab, role, wait }

// Opens the example in a known year, so that its dates don't depend on the simulated clock.
pub fn open_example() -> BrowserTab {
  tab = open_tab("/")
  enter(tab, "Leave home", "2031-03-19")
  tab
}

// Types into a field that saves on Enter or when the focus leaves.
pub fn enter(tab: BrowserTab, field: Str, text: Str) {
  tab.type(field, text)
  tab.press("enter")
}

pub fn shortlisted(tab: BrowserTab) -> List<Text> { tab.texts(css("#shortlist .policy b")) }

// How many days a dropped policy misses, and then each reason with its dates.
pub fn dropped_card(tab: BrowserTab, policy: Str) -> List<Text> {
  at = tab.texts(css("#dropped h3")).find(policy) else return []
  tab.texts(css("#dropped .cards > li:nth-child({at + 1}) :is(.count, .reasons li > *)"))
}

// The example, with one stop of seven nights and no activities in place of its trip.
pub fn open_week_in(country: Str) -> BrowserTab {
  tab = open_tab("/")
  tab.click("Remove stop 2")
  tab.click("Remove: Skiing")
  tab.type("Country for stop 1", country)
  tab
}

// The example, with its list of mishaps in view.
pub fn open_mishaps() -> BrowserTab {
  tab = open_example()
  tab.click("Mishaps")
  tab
}

// Opens the form for a new mishap, from one of the menu's items.
pub fn open_idea(tab: BrowserTab, idea: Str) {
  tab.click("Add a mishap")
  tab.click(role(:menuitem, idea))
}

// A new entry's id follows the clock, and the simulated clock moves only while a test waits. So
// where another tab may still know of an id that's been freed, a form has to take her a moment.
pub const a_moment = 1s

// Adds one of the ideas, as it's offered.
pub fn add_idea(tab: BrowserTab, idea: Str, taking: Duration? = none) {
  open_idea(tab, idea)
  if taking is some(time) { wait(time) }
  tab.click("Save")
}

pub fn set_bearable(tab: BrowserTab, amount: Str) {
  enter(tab, "Most you could lose, in dollars", amount)
}

pub fn tick(tab: BrowserTab, mishaps: [Str]) {
  for mishap in mishaps { tab.click("{mishap}: on the same trip") }
}

// The titles of the mishaps that are ticked, in the list's order.
pub fn ticked(tab: BrowserTab) -> List<Text> {
  tab.texts(css(".entries b")).filter(it => tab.is_checked("{it}: on the same trip"))
}

pub fn move_up_by_keyboard(tab: BrowserTab, mishap: Str, places: Int = 1) {
  tab.press_in("Move {mishap}", "space")
  for _ in 0..places { tab.press("up") }
  tab.press("space")
}

// A field that isn't given stays as the form offers it. The list of belongings is left in view.
pub fn add_belonging(
  tab: BrowserTab,
  name: Str,
  cost: Str,
  category: Str? = none,
  count: Str? = none,
  age: Str? = none,
  taking: Duration? = none,
) {
  for target in ["Belongings", "Add a belonging"] { tab.click(target) }
  if taking is some(time) { wait(time) }
  tab.type("Name", name)
  if category is some(text) { tab.type("Category", text) }
  if count is some(text) { tab.type("How many", text) }
  tab.type("Cost to replace, in dollars", cost)
  if age is some(text) { tab.type("Age in whole years", text) }
  tab.click("Save")
}

// The example, with ten shirts that are a year old, at $60 each.
pub fn open_with_shirts() -> BrowserTab {
  tab = open_example()
  add_belonging(tab, "Shirt", "60", category: "Clothes and luggage", count: "10", age: "1")
  tab
}

pub fn set_how_many(tab: BrowserTab, belonging: Str, count: Str) {
  for target in ["Belongings", "Edit {belonging}"] { tab.click(target) }
  enter(tab, "How many", count)
}

// Adds a theft of one belonging, and leaves the list of mishaps in view.
pub fn add_theft(tab: BrowserTab, title: Str, belonging: Str) {
  for target in ["Mishaps", "Add a mishap", "Something else", belonging] { tab.click(target) }
  enter(tab, "Name", title)
}

// The words and the amount of an entry in the list that's in view.
pub fn entry(tab: BrowserTab, name: Str) -> List<Text> {
  tab.texts(css("[aria-label='Edit {name}'] :is(b, small, .number)"))
}

// Ticks a belonging in a mishap if it isn't yet, types how many are lost, and tries to save.
pub fn set_how_many_lost(tab: BrowserTab, mishap: Str, belonging: Str, count: Str) {
  for target in ["Mishaps", "Edit {mishap}"] { tab.click(target) }
  if not tab.is_checked(belonging) { tab.click(belonging) }
  enter(tab, "{belonging}: how many are lost", count)
}

// A tab that's frozen, or kept for the Back button, doesn't hear of another tab's saves.
pub fn while_asleep(tab: BrowserTab, steps: fn(BrowserTab)) {
  other = open_tab("/", browser: "other")
  other.store(:unsent, "plan", tab.stored(:unsent, "plan"))
  steps(other)
  tab.store(:unsent, "plan", other.stored(:unsent, "plan"), is_heard: false)
}

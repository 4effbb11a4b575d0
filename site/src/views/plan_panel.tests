// Starting blank, and loading the example.
import clock { FakeClock }
import test_tabs { css, open_tab }
import ../helpers { add_idea, enter, open_example, shortlisted }

with test_tabs

test "replacing her own plan asks first" {
  tab = open_example()
  tab.click("Start blank")
  tab.press("escape")
  expect shortlisted(tab).size == 5
  tab.click("Start blank")
  tab.click("Replace")
  expect tab.is_visible("Where are you going? Add your first stop.")
  tab.click("Load the example")
  expect shortlisted(tab).size == 5
}

test "a plan from nothing" {
  tab = open_tab("/")
  tab.click("Start blank")
  enter(tab, "Leave home", "2031-06-01")
  tab.click("Add a stop")
  tab.click("Mishaps")
  add_idea(tab, "Stranded by a strike")

  // The free card excludes strikes, so she'd lose all $1,270.
  expect tab.texts(css(".answer")) == [
    "Goldfinch Card is the cheapest you could bear, at $0. Your worst mishap would leave you $1,270 out of pocket.",
  ]
}

test "the page works on a device whose clock has been reset to 1970"
    with Clock = FakeClock { ms: 86_400_000 } {
  tab = open_tab("/")
  expect shortlisted(tab).size == 5
  tab.click("Start blank")
  expect tab.is_visible("Where are you going? Add your first stop.")
}

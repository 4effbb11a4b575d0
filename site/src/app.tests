import test_tabs { css, open_tab }

with test_tabs

test "the page survives being used at random" {
  set_time_limit(5m)
  tab = open_tab("/")
  tab.click(each("Trip", "Belongings", "Mishaps"))
  tab.run_random_steps(120)
}

test "the page fits a phone" {
  set_time_limit(120s)
  tab = open_tab("/")
  tab.resize(360, 740)
  expect not tab.overflows_horizontally(css("html"))
  tab.click("Mishaps")
  tab.click("Edit Ski crash")
  expect not tab.overflows_horizontally(css("dialog"))
}

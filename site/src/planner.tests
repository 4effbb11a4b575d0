// Undo and Redo. Those of a typed date are in views/departure_field.tests.
import test_tabs { css, open_tab, role }
import ./helpers { enter, open_example }

with test_tabs

test "Undo puts a belonging back into its mishaps, and Redo takes it out again" {
  tab = open_tab("/")
  expect tab.is_disabled("Undo") and tab.is_visible("Example")
  tab.click("Belongings")
  tab.click("Remove Laptop")
  expect not tab.is_visible("Example")
  tab.click("Undo")
  expect tab.texts(css("#shortlist .loss"))[1] == "$1,776"
  expect tab.is_disabled("Undo")
  tab.click("Redo")
  tab.reload()
  expect tab.texts(css("#shortlist .loss"))[1] == "$376"
}

test "Undo brings the fields back too" {
  tab = open_example()
  enter(tab, "Leave home", "2031-07-01")
  enter(tab, "Nights at stop 1", "2")
  tab.click("Undo")
  tab.click("Undo")
  expect (tab.value("Leave home"), tab.value("Nights at stop 1")) == ("2031-03-19", "7")
}

test "Undo keeps the last 100 steps" {
  set_time_limit(3m)
  tab = open_tab("/")
  for nights in 10..=110 { enter(tab, "Nights at stop 1", "{nights}") }
  for _ in 0..100 { tab.click(role(:button, "Undo")) }
  expect tab.is_disabled(role(:button, "Undo")) and tab.value("Nights at stop 1") == "10"
}

test "Undo still works while the browser has no room to save" {
  tab = open_example()
  tab.set_storage_full(true)
  for button in ["Add a stop", "Add a stop", "Undo"] { tab.click(button) }
  expect tab.count(css(".stop")) == 3
  expect tab.has_text(role(:alert), "couldn't be saved")
}

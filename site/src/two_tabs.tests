// No tab erases what another has entered. Two forms for the same entry are in views/forms.tests.
import json
import test_tabs { BrowserTab, css, open_tab, role, wait }
import ./helpers { a_moment, add_belonging, add_idea, enter, open_example, tick, while_asleep }
import ./rules/plan { Plan }

with test_tabs

test "two tabs keep each other's changes" {
  first = open_example()
  second = open_tab("/")
  first.click("Belongings")
  first.click("Add a belonging")
  first.type("Name", "Hat")
  first.type("Cost to replace, in dollars", "20")

  second.click("Belongings")
  second.click("Add a belonging")
  second.type("Name", "Scarf")
  second.type("Cost to replace, in dollars", "30")
  first.click("Save")
  second.click("Save")

  expect first.texts(css(".entries b"))[8..] == ["Hat", "Scarf"]
  expect first.is_disabled("Undo") and not second.is_disabled("Undo")
}

test "a belonging that another tab removes doesn't leave its place in a mishap to the next one" {
  first = open_example()
  add_belonging(first, "Hat", "20", taking: a_moment)

  second = open_tab("/")
  second.click("Mishaps")
  second.click("Edit Suitcase lost")
  second.click("Hat")
  first.click("Remove Hat")
  second.click("Save")

  add_belonging(first, "Violin", "9000", taking: a_moment)
  expect second.texts(css(".entries small"))[1] == "Laptop, Ski jacket, Dive computer"
}

test "saving a belonging that another tab has removed doesn't erase the one that was added next" {
  first = open_example()
  add_belonging(first, "Hat", "20", taking: a_moment)

  second = open_tab("/")
  second.click("Belongings")
  second.click("Edit Hat")
  first.click("Remove Hat")
  add_belonging(first, "Violin", "9000", taking: a_moment)
  second.click("Save")
  expect first.texts(css(".entries b"))[8..] == ["Violin", "Hat"]
}

test "saving a mishap that another tab has undone doesn't erase the one that was added next" {
  first = open_example()
  first.click("Mishaps")
  add_idea(first, "Grounded by a storm", taking: a_moment)

  second = open_tab("/")
  second.click("Mishaps")
  second.click("Edit Grounded by a storm")
  first.click("Undo")
  add_idea(first, "Stranded by a strike", taking: a_moment)
  second.click("Save")
  expect first.texts(css(".entries b"))[3..] == ["Stranded by a strike", "Grounded by a storm"]
}

// ## A tab that was asleep

test "Undo in a tab that was asleep doesn't erase what was added meanwhile" {
  tab = open_example()
  while_asleep(tab, other => add_belonging(other, "Violin", "9000", taking: a_moment))
  tab.click("Undo")
  tab.click("Belongings")
  expect tab.texts(css(".entries b")).last() == "Violin"
  expect tab.is_disabled("Undo") and tab.is_disabled("Redo")
}

type Control =
  | undo
  | redo
  | departure
  | add_stop
  | country
  | nights
  | remove_stop
  | add_activity
  | remove_activity
  | belongings
  | mishaps
  | tick

// Stop 3 is the one that the other tab removes.
fn use_control(tab: BrowserTab, control: Control) {
  match control {
    :undo => tab.click(role(:button, "Undo"))
    :redo => tab.click(role(:button, "Redo"))
    :departure => enter(tab, "Leave home", "2031-05-19")
    :add_stop => tab.click("Add a stop")
    :country => tab.type("Country for stop 3", "Cuba")
    :nights => enter(tab, "Nights at stop 3", "1")
    :remove_stop => tab.click("Remove stop 3")
    :add_activity => enter(tab, "Activities at stop 1", "Cycling")
    :remove_activity => tab.click(css(".stops li:first-of-type .chip-remove"))
    :belongings => {
      add_belonging(tab, "Hat", "20", taking: a_moment)
      tab.click("Remove Camera")
    }
    :mishaps => {
      tab.click("Mishaps")
      add_idea(tab, "Stranded by a strike", taking: a_moment)
      tab.click("Remove Ski crash")
    }
    :tick => {
      tab.click("Mishaps")
      tick(tab, ["Suitcase lost", "Ski crash"])
    }
  }
}

test "no control in a tab that was asleep erases what was entered meanwhile" {
  set_time_limit(5m)
  tab = open_example()
  for button in ["Add a stop", "Add a stop", "Undo"] { tab.click(button) }
  while_asleep(tab, other => {
    wait(a_moment)
    other.click("Remove stop 3")
    other.click("Add a stop")
    other.type("Country for stop 3", "Nepal")
    enter(other, "Activities at stop 1", "Paragliding")
    add_belonging(other, "Violin", "9000", taking: a_moment)
    other.click("Mishaps")
    add_idea(other, "Grounded by a storm", taking: a_moment)
    tick(other, ["Daypack snatched", "Suitcase lost"])
  })

  use_control(tab, each(Control.all))
  kept = json.decode<Plan>(tab.stored(:unsent, "plan") else "")
  expect kept.trip.stops.any(it => it.place == :nepal and it.nights == 3)
  expect kept.trip.stops[0].activities.has(:paragliding)
  expect kept.belongings.any(it => it.name == "Violin")
  expect kept.mishaps.any(it => it.title == "Grounded by a storm")
  expect kept.ticked().map(it => it.title)[..2] == ["Daypack snatched", "Suitcase lost"]
}

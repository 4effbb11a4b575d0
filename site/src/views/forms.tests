// What the two forms share: asking before changes are lost, and another tab's version of an entry.
import test_tabs { BrowserTab, css, open_tab }
import ../helpers { open_example, open_idea }

with test_tabs

type Form = new_belonging | old_belonging | new_mishap | old_mishap

fn open_form(tab: BrowserTab, form: Form) {
  tab.click(if form is :new_belonging | :old_belonging { "Belongings" } else { "Mishaps" })
  match form {
    :new_belonging => tab.click("Add a belonging")
    :old_belonging => tab.click("Edit Camera")
    :new_mishap => open_idea(tab, "Grounded by a storm")
    :old_mishap => tab.click("Edit Ski crash")
  }
}

// Something to type in each field, including text that couldn't be saved.
fn entries_for(form: Form) -> List<(Text, Text)> {
  cost = "Cost to replace, in dollars"
  age = "Age in whole years"
  if form is :new_belonging | :old_belonging {
    [
      ("Name", "Hat"),
      ("Category", "cash"),
      (cost, "20"),
      (cost, "lots"),
      (age, "7"),
      (age, "3.5"),
      ("How many", "2"),
      ("How many", "ten"),
    ]
  } else {
    [
      ("Name", ""), ("What happened", "strike"), ("Kind of bill 1", "bookings"),
      ("Amount of bill 2", "20"), ("Amount of bill 2", "lots"),
    ]
  }
}

fn decline_escape(tab: BrowserTab) {
  tab.press("escape")
  tab.click("Keep editing")
}

// ## Leaving a form

test "Escape asks if any one field is changed, and not once it's changed back" {
  set_time_limit(2m)
  form = each(Form.all)
  tab = open_tab("/")
  for (field, text) in entries_for(form) {
    open_form(tab, form)
    before = tab.value(field)
    tab.type(field, text)
    decline_escape(tab)
    expect tab.value(field) == text
    tab.type(field, before)
    tab.press("escape")
    expect tab.count(css("dialog")) == 0
  }
}

test "Escape asks if a tick or a bill is added or removed, and Cancel doesn't" {
  tab = open_tab("/")
  open_form(tab, each(Form.new_mishap, :old_mishap))
  tab.click(each("Phone", "Add a bill", "Remove bill 1"))
  changed = tab.screen()
  decline_escape(tab)
  expect tab.screen() == changed
  tab.click("Cancel")
  expect tab.count(css("dialog")) == 0 and tab.is_disabled("Undo")
}

test "a belonging that's unticked and ticked again is no change" {
  tab = open_tab("/")
  for target in ["Mishaps", "Edit Daypack snatched", "Camera", "Camera"] { tab.click(target) }
  tab.press("escape")
  expect tab.count(css("dialog")) == 0
}

// A browser lets a page refuse only so many presses of Escape in a row. After that, Chromium sends
// each one to both dialogs, so the question is asked again. Looking at the layout moves this test
// there.
test "the form outlasts any number of presses of Escape, and either answer still works" {
  set_time_limit(2m)
  tab = open_tab("/")
  open_form(tab, each(Form.old_belonging, :old_mishap))
  tab.type("Name", "Changed")
  for _ in 0..2 { tab.press("escape") }
  expect tab.count(css("dialog:modal")) == 1 and tab.value("Name") == "Changed"

  for _ in 0..5 { tab.press("escape") }
  expect tab.bounding_boxes(css("dialog:modal")).size == 2
  answers: List<Text> = each(["Keep editing", "Save"], ["Discard"])
  for answer in answers { tab.click(answer) }
  expect tab.count(css("dialog")) == 0
  expect tab.texts(css(".entries b")).has("Changed") == answers.has("Save")
}

test "a reload asks before it throws away a half-filled mishap" {
  tab = open_tab("/")
  tab.click("Mishaps")
  tab.click("Edit Ski crash")
  tab.type("Amount of bill 1", "9000")
  tab.reload()
  expect tab.browser_messages() == ["Leave site?"]
}

test "a reload asks while a belonging's form is open, and not once it has closed" {
  tab = open_tab("/")
  tab.click("Belongings")
  tab.click("Edit Phone")
  tab.type("Name", "Old phone")
  closer: Str? = each(none, "Save", "Cancel")
  if closer is some(button) { tab.click(button) }
  tab.reload()
  expect tab.browser_messages().size == if closer is none { 1 } else { 0 }
}

// ## The same entry in two tabs

test "renaming a belonging doesn't put back the cost that another tab has corrected" {
  first = open_example()
  second = open_tab("/")
  for tab in [first, second] {
    tab.click("Belongings")
    tab.click("Edit Laptop")
  }

  first.type("Cost to replace, in dollars", "5000")
  first.click("Save")
  second.type("Name", "Work laptop")
  second.click("Save")
  expect first.texts(css(".entries .number"))[3] == "$5,000"

  // Her own typing is kept too, and she can choose it.
  second.click("Save")
  expect second.value("Name") == "Work laptop"
  second.click("Replace it when I save")
  second.click("Save")
  expect first.texts(css(".entries li:nth-child(4) :is(b, .number)")) == ["Work laptop", "$1,400"]
  expect second.count(css("dialog")) == 0
}

test "renaming a mishap doesn't drop the belonging that another tab has put in it" {
  first = open_example()
  second = open_tab("/")
  for tab in [first, second] {
    tab.click("Mishaps")
    tab.click("Edit Suitcase lost")
  }

  first.click("Camera")
  first.click("Save")
  second.type("Name", "Bag lost")
  second.click("Save")
  expect first.texts(css(".entries .number"))[1] == "$4,100"

  second.click("Replace it when I save")
  second.click("Save")
  expect first.texts(css(".entries li:nth-child(2) :is(b, .number)")) == ["Bag lost", "$2,300"]
  expect second.count(css("dialog")) == 0
}

test "replacing another tab's version doesn't save an age that makes no sense as 0" {
  first = open_example()
  second = open_tab("/")
  for tab in [first, second] {
    tab.click("Belongings")
    tab.click("Edit Laptop")
  }

  first.type("Name", "Work laptop")
  first.click("Save")
  second.click("Save")
  second.type("Age in whole years", "3.5")
  second.click("Replace it when I save")
  second.click("Save")
  expect first.texts(css(".entries small"))[3] == "Electronics, 3 years old"
}

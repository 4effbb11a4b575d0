import test_tabs { css, open_tab }
import ../helpers {
  add_idea, move_up_by_keyboard, open_idea, open_mishaps, shortlisted, tick, ticked,
}

with test_tabs

test "each mishap lists what's lost, and its cost" {
  tab = open_mishaps()
  expect tab.texts(css(".entries .number")) == ["$4,115", "$2,300", "$12,500"]
  expect tab.texts(css(".entries small"))[1] == "Laptop, Ski jacket, Dive computer"
}

test "a mishap can mix belongings and bills" {
  tab = open_mishaps()
  open_idea(tab, "Something else")
  tab.type("Name", "Bike crash")
  tab.type("What happened", "An accident")
  tab.click("Phone")
  tab.click("Laptop")
  tab.click("Laptop")
  tab.click("Add a bill")
  tab.type("Kind of bill 1", "Dental care")
  tab.type("Amount of bill 1", "1000")
  expect tab.texts(css(".total b")) == ["$1,900"]
  tab.click("Save")

  // Heron caps both at $750, and takes $100 for each of the two sections.
  expect tab.texts(css("#shortlist .paid"))[3] == "pays $1,300"
  expect tab.texts(css("#shortlist .loss"))[3] == "$600"
}

test "an idea starts with her own belongings, and its cause decides the exclusions" {
  tab = open_mishaps()
  open_idea(tab, "Rental car broken into")
  expect tab.is_checked("Camera") and not tab.is_checked("Passport")
  expect tab.texts(css(".total b")) == ["$5,950"]
  tab.click("Save")
  expect shortlisted(tab) == ["Magpie Gadget", "Condor Complete"]
  tab.click("Remove Rental car broken into")
  expect shortlisted(tab).size == 5
}

test "a half-filled mishap says what's missing" {
  tab = open_mishaps()
  open_idea(tab, "Something else")
  tab.click("Save")
  expect tab.is_visible("Give it a name.")
  tab.type("Name", "Oops")
  expect tab.is_visible("Tick a belonging or add a bill.")
  tab.click("Add a bill")
  tab.click("Phone")
  tab.click("Save")
  expect tab.is_visible("Give each bill an amount from $0.01 to $1,000,000, or remove it.")
  tab.type("Amount of bill 1", "-40")
  tab.click("Save")
  expect tab.is_visible("Give each bill an amount from $0.01 to $1,000,000, or remove it.")
  tab.click("Cancel")
  expect tab.count(css(".entries li")) == 3
}

test "removing a bill keeps the others, and only Save changes the plan" {
  tab = open_mishaps()
  tab.click("Edit Ski crash")
  tab.click("Remove bill 1")
  tab.press("escape")
  tab.click("Discard")
  expect tab.texts(css(".entries .number"))[2] == "$12,500"

  tab.click("Edit Ski crash")
  tab.click("Remove bill 2")
  expect tab.value("Kind of bill 2") == "rescue"
  tab.click("Save")
  expect tab.texts(css(".entries .number")) == ["$4,115", "$2,300", "$11,300"]
}

test "with no mishaps, the answer asks for one" {
  tab = open_mishaps()
  for title in ["Daypack snatched", "Suitcase lost", "Ski crash"] { tab.click("Remove {title}") }
  expect tab.texts(css(".answer")) == [
    "Sparrow Saver is the cheapest for this trip, at $34.60. Add a mishap to see what it would pay.",
  ]
  expect tab.texts(css("#shortlist th")) == ["Policy", "Price"]
  expect tab.texts(css(".funnel b")) == ["12", "8"]
}

test "each idea starts with the belongings and bills that suit it" {
  tab = open_mishaps()
  for (idea, cost) in [
    ("Pickpocketed", "$465"), ("Checked bag lost", "$900"), ("A week in hospital", "$15,200"),
  ] {
    open_idea(tab, idea)
    expect tab.texts(css(".total b")) == [cost]
    tab.click("Cancel")
  }
}

test "an idea is a new mishap each time, and is added only when she saves it" {
  tab = open_mishaps()
  storm = "Grounded by a storm"
  open_idea(tab, storm)
  expect tab.texts(css("dialog h2")) == ["Add a mishap"]
  tab.press("escape")
  expect tab.count(css("dialog")) == 0 and tab.count(css(".entries li")) == 3

  for _ in 0..2 { add_idea(tab, storm) }
  expect tab.texts(css(".entries :is(b, .number)"))[6..] == [storm, "$1,020", storm, "$1,020"]
  tab.click("Undo")
  expect tab.texts(css(".entries b"))[3..] == [storm]
  tab.click("Edit {storm}")
  expect tab.texts(css("dialog h2")) == ["Edit a mishap"]
}

test "Escape asks before it throws away a half-filled mishap" {
  tab = open_mishaps()
  open_idea(tab, "Something else")
  tab.type("Name", "Bike crash")
  tab.click("Phone")
  tab.press("escape")
  tab.click("Keep editing")
  expect tab.value("Name") == "Bike crash" and tab.is_checked("Phone")

  tab.press("escape")
  tab.click("Discard")
  expect tab.count(css("dialog")) == 0
  expect tab.texts(css(".entries b")) == ["Daypack snatched", "Suitcase lost", "Ski crash"]

  tab.click("Belongings")
  tab.click("Edit Camera")
  tab.press("escape")
  expect tab.count(css("dialog")) == 0
}

test "numbers, columns and tabs follow the list's order, which one Undo puts back" {
  tab = open_mishaps()
  move_up_by_keyboard(tab, "Ski crash", places: 2)
  expect tab.is_focused("Move Ski crash")
  order: List<Text> = ["Ski crash", "Daypack snatched", "Suitcase lost"]
  expect tab.texts(css(".entries b")) == order
  expect tab.texts(css(".legend li")) == ["1 Ski crash", "2 Daypack snatched", "3 Suitcase lost"]
  expect tab.texts(css("#shortlist th"))[3..] == order
  expect tab.texts(css("#shortlist .loss"))[..3] == ["$550", "$2,315", "$1,776"]
  expect tab.texts(css("#line-by-line [role=tab]")) == order

  tab.click("Undo")
  expect tab.texts(css(".entries b")) == ["Daypack snatched", "Suitcase lost", "Ski crash"]
}

test "a mishap that's dragged stays where it's put, though its form is open in another tab" {
  first = open_mishaps()
  first.click("Edit Daypack snatched")
  second = open_tab("/")
  second.click("Mishaps")
  second.drag("Move Daypack snatched", "Move Suitcase lost")
  first.type("Name", "Bag snatched")
  first.click("Save")
  second.reload()
  second.click("Mishaps")
  for tab in [first, second] {
    expect tab.texts(css(".entries b")) == ["Suitcase lost", "Bag snatched", "Ski crash"]
  }
}

test "a lone tick gets a note to tick another" {
  tab = open_mishaps()
  note = "Tick another mishap to try them together as one bad trip."
  expect ticked(tab).is_empty() and not tab.is_visible(note)
  tick(tab, ["Daypack snatched"])
  expect tab.is_visible(note)
  tick(tab, ["Ski crash"])
  expect not tab.is_visible(note)
  tab.click("Remove Ski crash")
  expect tab.is_visible(note)
}

test "ticks are saved and undone, and a new mishap starts without one" {
  tab = open_mishaps()
  tick(tab, ["Ski crash", "Suitcase lost", "Daypack snatched", "Suitcase lost"])
  expect ticked(tab) == ["Daypack snatched", "Ski crash"]
  tab.click("Undo")
  expect ticked(tab).size == 3
  tab.click("Redo")
  add_idea(tab, "Pickpocketed")
  tab.reload()
  tab.click("Mishaps")
  expect ticked(tab) == ["Daypack snatched", "Ski crash"]
}

test "saving a form keeps the tick as it then stands, whatever it was when the form opened" {
  first = open_mishaps()
  tick(first, ["Suitcase lost"])
  first.click("Edit Suitcase lost")
  second = open_tab("/")
  second.click("Mishaps")
  is_removed = each(false, true)
  if is_removed { second.click("Remove Suitcase lost") } else { tick(second, ["Suitcase lost"]) }
  first.type("Name", "Case gone")
  first.click("Save")
  for tab in [first, second] {
    expect tab.texts(css(".entries b")).find("Case gone") == if is_removed { 2 } else { 1 }
    expect ticked(tab).is_empty()
  }
}

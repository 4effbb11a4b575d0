import test_tabs { BrowserTab, css, open_blank_tab, open_tab, role }
import ../helpers { entry, open_example, open_with_shirts, set_how_many }

with test_tabs

fn open_belongings() -> BrowserTab {
  tab = open_example()
  tab.click("Belongings")
  tab
}

test "a new belonging is listed, counted and kept" {
  tab = open_belongings()
  expect tab.texts(css(".packed")) == ["$6,415 in all"]
  tab.click("Add a belonging")
  tab.type("Name", " Ring ")
  tab.type("Category", "Jewelry and watches")
  tab.type("Cost to replace, in dollars", "1200.50")
  tab.type("Age in whole years", "1")
  tab.click("Save")

  tab.reload()
  tab.click("Belongings")
  expect tab.texts(css(".entries li:last-child :is(b, small, .number)"))
    == ["Ring", "Jewelry and watches, 1 year old", "$1,200.50"]
  expect tab.texts(css(".packed")) == ["$7,615.50 in all"]
}

test "changing a belonging changes the mishaps that it's in" {
  tab = open_belongings()
  tab.click("Edit Ski jacket")
  expect tab.value("Age in whole years") == "2"
  tab.type("Age in whole years", "")
  tab.click("Save")

  // Heron no longer takes 20% off the $420 jacket.
  expect tab.texts(css("#shortlist .loss"))[1] == "$1,692"
  expect tab.count(css(".entries li")) == 8
}

test "a half-filled form says what's missing, and Cancel forgets it" {
  tab = open_belongings()
  tab.click("Add a belonging")
  tab.click("Save")
  expect tab.texts(role(:alert)).has("Give it a name.")
  tab.type("Name", "Hat")
  tab.click("Save")
  expect tab.texts(role(:alert)).has("Say what it would cost to replace, from $0.01 to $1,000,000.")
  tab.click("Cancel")
  tab.click("Add a belonging")
  expect tab.value("Name") == "" and tab.count(css(".entries li")) == 8
}

test "each Save gives the first refusal, which stays until the next Save" {
  tab = open_belongings()
  tab.click("Add a belonging")
  (cost, age) = ("Cost to replace, in dollars", "Age in whole years")
  for (field, text) in [("How many", "0"), (cost, "x"), (age, "100")] { tab.type(field, text) }
  for (sentence, field, mended) in [
    ("Give it a name.", "Name", "Hat"),
    ("Say how many you have, as a whole number from 1 to 99.", "How many", "2"),
    ("Say what it would cost to replace, from $0.01 to $1,000,000.", cost, "30"),
    ("Enter from 0 to 99 whole years.", age, "1"),
  ] {
    tab.click("Save")
    expect tab.texts(css("dialog .alert")) == [sentence]
    tab.type(field, mended)
    expect tab.texts(css("dialog .alert")) == [sentence]
  }

  tab.click("Save")
  expect entry(tab, "Hat") == ["Hat × 2", "Electronics, 1 year old", "$60"]
}

test "a cost that makes no sense isn't saved" {
  tab = open_belongings()
  tab.click("Edit Phone")
  tab.type("Cost to replace, in dollars", each("-5", "0", "1000000.01", "1.234", "lots"))
  tab.click("Save")
  expect tab.is_visible("Edit a belonging")
  tab.click("Cancel")
  expect tab.texts(css(".packed")) == ["$6,415 in all"]
}

test "a removed belonging leaves its mishaps" {
  tab = open_belongings()
  tab.click("Remove Laptop")
  expect tab.texts(css("#shortlist .loss"))[1] == "$376"
}

test "cents can follow a comma on a device that writes them so" {
  tab = open_blank_tab()
  language = each("de", "en-US")
  tab.set_language(language)
  tab.visit("/")
  for target in ["Belongings", "Edit Camera"] { tab.click(target) }
  tab.type("Cost to replace, in dollars", "12,50")
  tab.click("Save")
  expect tab.texts(css(".entries .number"))[0] == if language == "de" { "$12.50" } else { "$1,800" }
}

test "an age that makes no sense gets a sentence" {
  tab = open_belongings()
  tab.click("Edit Phone")
  tab.type("Age in whole years", each("3.5", "-1", "100"))
  tab.click("Save")
  expect tab.is_visible("Enter from 0 to 99 whole years.")
}

test "a belonging starts as one, and its form says that the cost and the age are for each" {
  tab = open_belongings()
  tab.click(each("Add a belonging", "Edit Camera"))
  expect tab.value("How many") == "1" and tab.is_visible("The cost and the age are for each one.")
}

test "several of a thing are one entry with the amount for all, and are saved and undone" {
  tab = open_with_shirts()
  expect entry(tab, "Shirt") == ["Shirt × 10", "Clothes and luggage, 1 year old", "$600"]
  expect tab.texts(css(".packed")) == ["$7,015 in all"]
  set_how_many(tab, "Shirt", "1")
  expect entry(tab, "Shirt") == ["Shirt", "Clothes and luggage, 1 year old", "$60"]
  tab.click("Undo")
  tab.reload()
  for target in ["Belongings", "Edit Shirt"] { tab.click(target) }
  expect (tab.value("How many"), tab.value("Cost to replace, in dollars")) == ("10", "60.00")
}

test "a count that makes no sense gets a sentence, and nothing is saved" {
  tab = open_with_shirts()
  before = tab.stored(:unsent, "plan")
  set_how_many(tab, "Shirt", each("0", "100", "ten", "2.5", "-1", ""))
  expect tab.is_visible("Say how many you have, as a whole number from 1 to 99.")
  expect tab.stored(:unsent, "plan") == before
}

test "Escape asks about a changed count, and a second tab gets it once it's saved" {
  first = open_with_shirts()
  second = open_tab("/")
  second.click("Belongings")
  first.click("Edit Shirt")
  first.type("How many", "12")
  first.press("escape")
  for target in ["Keep editing", "Save"] { first.click(target) }
  expect entry(second, "Shirt") == ["Shirt × 12", "Clothes and luggage, 1 year old", "$720"]
}

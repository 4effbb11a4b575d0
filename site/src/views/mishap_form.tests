import test_tabs { BrowserTab, css, open_tab }
import ../helpers { add_theft, enter, entry, open_with_shirts, set_how_many, set_how_many_lost }

with test_tabs

const number = "Shirt: how many are lost"

fn open_with_laundry(lost: Str) -> BrowserTab {
  tab = open_with_shirts()
  add_theft(tab, "Laundry stolen", "Shirt")
  set_how_many_lost(tab, "Laundry stolen", "Shirt", lost)
  tab
}

fn laundry(tab: BrowserTab) -> List<Text> {
  tab.click("Mishaps")
  entry(tab, "Laundry stolen")[1..]
}

test "it asks how many only for a ticked belonging that she has several of" {
  tab = open_with_shirts()
  for target in ["Mishaps", "Edit Daypack snatched"] { tab.click(target) }
  expect tab.texts(css(".thing:last-child :is(span, small)")) == ["Shirt × 10", "$600"]
  expect tab.count(css(".how-many")) == 0
  tab.click("Shirt")
  expect tab.count(css(".how-many")) == 1 and tab.value(number) == ""
  expect tab.texts(css(".total b")) == ["$4,715"]
  tab.type(number, "4")
  expect tab.texts(css(".total b")) == ["$4,355"]
}

test "a number that makes no sense gets a sentence, and nothing is saved" {
  set_time_limit(2m)
  tab = open_with_laundry("4")
  before = tab.stored(:unsent, "plan")
  for typed in ["0", "11", "2.5", "-1", "all"] {
    set_how_many_lost(tab, "Laundry stolen", "Shirt", typed)
    expect tab.is_visible(
      "Say how many of “Shirt” are lost, as a whole number from 1 to 10, or leave it blank for all of them."
    )
    expect tab.stored(:unsent, "plan") == before and tab.attribute(number, "aria-invalid") == "true"
    tab.click("Cancel")
  }
}

test "blank follows how many she has, and a number stays as it is" {
  (typed, lost, cost) =
    each((" ", "Shirt × 12", "$720"), ("10", "Shirt × 10", "$600"), ("1", "Shirt", "$60"))
  tab = open_with_laundry(typed)
  set_how_many(tab, "Shirt", "12")
  expect laundry(tab) == [lost, cost]
}

test "a number that's cleared or unticked is forgotten, and doesn't hold up the form" {
  tab = open_with_shirts()
  set_how_many_lost(tab, "Suitcase lost", "Shirt", "6")
  set_how_many_lost(tab, "Suitcase lost", "Shirt", "")
  expect entry(tab, "Suitcase lost")[2] == "$2,900"
  tab.click("Undo")
  set_how_many_lost(tab, "Suitcase lost", "Shirt", "lots")
  for target in ["Shirt", "Save", "Edit Suitcase lost", "Shirt"] { tab.click(target) }
  expect tab.value(number) == ""
}

test "with fewer than its number, a mishap loses what she has, and its form opens on that" {
  tab = open_with_laundry("4")
  set_how_many(tab, "Shirt", "3")
  expect laundry(tab) == ["Shirt × 3", "$180"]
  tab.click("Edit Laundry stolen")
  expect tab.value(number) == "3"
  is_saved = each(false, true)
  if is_saved { tab.click("Save") } else { tab.press("escape") }
  expect tab.count(css("dialog")) == 0
  set_how_many(tab, "Shirt", "10")
  expect laundry(tab)[0] == if is_saved { "Shirt × 3" } else { "Shirt × 4" }
}

test "with just one, the form doesn't ask, and leaves the number alone" {
  tab = open_with_laundry("4")
  set_how_many(tab, "Shirt", "1")
  expect laundry(tab) == ["Shirt", "$60"]
  tab.click("Edit Laundry stolen")
  expect tab.count(css(".how-many")) == 0
  tab.click("Save")
  set_how_many(tab, "Shirt", "10")
  expect laundry(tab) == ["Shirt × 4", "$240"]
}

test "Escape asks if a number is changed, and not once it's changed back" {
  before = each("", "4")
  tab = open_with_laundry(before)
  tab.click("Edit Laundry stolen")
  for typed in ["10", "lots"] {
    tab.type(number, typed)
    tab.press("escape")
    tab.click("Keep editing")
    expect tab.value(number) == typed
  }

  tab.type(number, before)
  tab.press("escape")
  expect tab.count(css("dialog")) == 0
}

test "renaming a mishap doesn't put back the number that another tab has corrected" {
  first = open_with_laundry("4")
  first.click("Edit Laundry stolen")
  second = open_tab("/")
  set_how_many_lost(second, "Laundry stolen", "Shirt", "5")
  enter(first, "Name", "Washing stolen")
  expect first.is_visible("Replace it when I save")
  first.click("Cancel")
  for tab in [first, second] { expect laundry(tab) == ["Shirt × 5", "$300"] }
}

test "an open form goes by how many another tab says that she has" {
  first = open_with_laundry("4")
  first.click("Edit Laundry stolen")
  first.type(number, "8")
  second = open_tab("/")
  set_how_many(second, "Shirt", "5")
  first.click("Save")
  expect first.has_text(css("dialog .alert"), "from 1 to 5,")
  set_how_many(second, "Shirt", "1")
  first.click("Save")
  expect first.count(css("dialog")) == 0 and laundry(second) == ["Shirt", "$60"]
}

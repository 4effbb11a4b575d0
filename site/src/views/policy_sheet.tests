import test_tabs { css }
import ../helpers { open_example }
import ../rules/catalog { policies }

with test_tabs

test "a policy's name opens its small print" {
  tab = open_example()
  tab.click(css(".chart button", text: "Heron Classic"))
  expect tab.texts(css("dialog dd"))[..3] == [
    "$24, plus $3.25 a day",
    "Anywhere except Antarctica, Cuba, Nepal",
    "The first 90 days of a trip",
  ]
  expect tab.texts(css("dialog .section > .heading b")) == ["$3,000", "$250,000", "$5,000"]
  expect tab.texts(css("dialog .group > .heading > *"))
    == ["Valuables", "$1,500", "Money and papers", "$400", "Extra travel", "$1,000"]
  expect tab.texts(css("dialog .category .heading:has(b) > *")) == [
    "Cameras",
    "$1,200",
    "Cash",
    "$250",
    "Dental care",
    "$750",
    "Extra hotels and meals",
    "$300",
  ]
  expect tab.texts(css("dialog .category small")) == List.filled(8, "$750 an item")
  expect tab.texts(css("dialog .deductible"))[2] == "Less a $50 deductible"
  expect tab.count(css("dialog .category")) == 14

  tab.click("Close")
  expect tab.count(css("dialog")) == 0
}

test "a dropped policy's small print gives its season or its region" {
  tab = open_example()
  tab.click("Ptarmigan Winter")
  expect tab.is_visible("The first 45 days of a trip, in Nov, Dec, Jan, Feb, and Mar")
  tab.press("escape")
  tab.click("Stork Europe")
  expect tab.is_visible("Only Europe")
}

test "what's never covered is marked in its box, and listed" {
  tab = open_example()
  tab.click("Sparrow Saver")
  expect tab.texts(css("dialog .category:has(.excluded) span")) == ["Cash"]
  expect tab.texts(css("dialog .exclusions li")).has("Cash: never covered")
}

test "the small print gives the activities and the rates of depreciation" {
  tab = open_example()
  tab.click("Dove City Break")
  expect tab.texts(css("dialog dd"))[3..] == [
    "Hiking, Cycling",
    "Electronics and cameras lose 15% a year. Clothes, sports gear and other things lose 10%. Nothing loses more than 50% in all.",
  ]
}

test "the small print says when any activity is covered" {
  tab = open_example()
  tab.click(css(".chart button", text: each("Kestrel Adventure", "Condor Complete")))
  expect tab.texts(css("dialog dd"))[3] == "Any activity, even one that isn't on the list"
}

test "every policy's small print says when the deductible is taken, and which limits last the trip" {
  tab = open_example()
  for policy in policies {
    tab.click(css(":is(.chart, #dropped) button", text: policy.name))
    expect tab.has_text(
      css("dialog"),
      "The deductible comes off after the caps, once for each section.",
    )
    for words in [
      "Category caps, shared caps and headline limits last for the whole trip",
      "the deductibles are taken again from every claim",
    ] {
      expect tab.has_text(css("dialog"), words)
    }

    tab.click("Close")
  }
}

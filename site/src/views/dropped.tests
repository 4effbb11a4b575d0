import test_tabs { css }
import ../helpers { dropped_card, enter, open_example, open_week_in, shortlisted }

with test_tabs

test "each dropped policy says which days it misses, and why" {
  tab = open_example()
  expect tab.texts(css("#dropped :is(h3, .count, .reasons span, .reasons small)")) == [
    "Goldfinch Card", "Misses 1 of 16 days", "Stops after day 15", "Apr 3",
    "Ptarmigan Winter", "Misses 3 of 16 days", "Out of season", "Apr 1 – Apr 3",
    "Stork Europe", "Misses 16 of 16 days",
    "Japan isn't covered", "Mar 19 – Mar 26", "Indonesia isn't covered", "Mar 26 – Apr 3",
    "Dove City Break", "Misses 16 of 16 days",
    "Skiing isn't covered", "Mar 19 – Mar 26", "Scuba diving isn't covered", "Mar 26 – Apr 3",
  ]
  expect tab.attribute(css(".cards > li:nth-child(2) .strip div"), "style")
    == "left: 81.25%; width: 18.75%;"
}

test "the winter policy is back once the last day is in March" {
  tab = open_example()
  enter(tab, "Leave home", "2031-03-17")
  expect tab.texts(css("#dropped h3")).has("Ptarmigan Winter")
  expect not shortlisted(tab).has("Ptarmigan Winter")
  enter(tab, "Leave home", "2031-03-16")
  expect not tab.texts(css("#dropped h3")).has("Ptarmigan Winter")
  expect shortlisted(tab).has("Ptarmigan Winter")
}

test "a trip that nothing covers says so" {
  tab = open_example()
  enter(tab, "Nights at stop 1", "365")
  expect tab.is_visible("No policy covers the whole of this trip. Each one's reason is below.")
  expect tab.count(css("#dropped h3")) == 12
  expect tab.texts(css("#dropped .count"))[0] == "Misses 8 of 374 days"
}

test "on a trip of over a year, the missed days can't be taken for its first week" {
  tab = open_example()
  enter(tab, "Nights at stop 1", "365")
  expect tab.texts(css("#dropped .reasons small"))[0] == "Mar 19, 2032 – Mar 26, 2032"
}

test "a policy that excludes the country names the activities that it excludes too" {
  tab = open_week_in("Nepal")
  enter(tab, "Activities at stop 1", "High-altitude trekking")
  week = "Mar 19 – Mar 26"
  trekking = "High-altitude trekking isn't covered"
  for policy in ["Heron Classic", "Stork Europe"] {
    expect dropped_card(tab, policy)
      == ["Misses 8 of 8 days", "Nepal isn't covered", week, trekking, week]
  }

  expect dropped_card(tab, "Magpie Gadget") == ["Misses 8 of 8 days", trekking, week]
}

test "a policy for Europe isn't offered for Egypt" {
  tab = open_week_in("Egypt")
  expect tab.texts(css("#dropped :is(h3, .count, .reasons span)"))
    == ["Stork Europe", "Misses 8 of 8 days", "Egypt isn't covered"]
}

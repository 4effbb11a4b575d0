// Adding, changing, moving and removing stops. Their dates and activities have tests of their own.
import test_tabs { css, role }
import ../helpers { enter, open_example, shortlisted }

with test_tabs

test "a night less lets the card's 15 days cover the trip, and lowers the prices" {
  tab = open_example()
  enter(tab, "Nights at stop 2", "7")
  expect tab.texts(css(".funnel b"))[1] == "9"
  expect tab.texts(css("#shortlist .price"))[0] == "$72.75"
}

test "a new stop or a new activity can drop a policy" {
  tab = open_example()
  tab.click("Add a stop")
  expect tab.is_focused("Country for stop 3")
  tab.type("Country for stop 3", "Nepal")
  expect shortlisted(tab)
    == ["Magpie Gadget", "Kestrel Adventure", "Tern Pole to Pole", "Condor Complete"]

  tab.type("Activities at stop 3", "para")
  tab.click(role(:option, "Paragliding"))
  expect shortlisted(tab) == ["Kestrel Adventure", "Condor Complete"]

  tab.reload()
  expect shortlisted(tab) == ["Kestrel Adventure", "Condor Complete"]
  tab.click("Remove stop 3")
  expect shortlisted(tab).size == 5
}

test "stops can be put in another order" {
  tab = open_example()
  tab.drag(css(".stops li:first-of-type > button"), css(".stops li:last-of-type > button"))
  expect tab.value("Country for stop 1") == "indonesia"
  expect tab.texts(css(".when")) == ["Mar 19 – Mar 27", "Mar 27 – Apr 3"]
}

test "a trip with no stops asks for one" {
  tab = open_example()
  tab.click("Remove stop 1")
  tab.click("Remove stop 1")
  expect tab.is_visible("Add a stop to your trip, and you'll see which policies cover it.")
  expect shortlisted(tab).is_empty()
}

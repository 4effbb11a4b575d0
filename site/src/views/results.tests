import test_tabs { css, open_tab }
import ../helpers { add_idea, enter, open_example, open_mishaps, set_bearable, shortlisted, tick }

with test_tabs

test "the summary names the cheapest policy that she could bear" {
  tab = open_tab("/")
  expect tab.texts(css(".answer")) == [
    "Heron Classic is the cheapest you could bear, at $76. Your worst mishap would leave you $2,315 out of pocket.",
  ]
  expect tab.texts(css(".funnel b")) == ["12", "8", "5"]
}

test "the answer follows the price for her own trip, however the table is sorted" {
  tab = open_example()
  tab.click(css("#shortlist th button", text: "Worst loss"))
  expect tab.texts(css(".answer em"))[0] == "Heron Classic"

  // At 13 days she's home within the winter season, and Ptarmigan is $22 and $3.75 a day. Heron,
  // at $24 and $3.25 a day, is still the cheaper.
  enter(tab, "Nights at stop 1", "4")
  expect tab.has_text(css(".answer"), "Heron Classic is the cheapest you could bear, at $66.25.")

  // At 3 days it's the other way round, by 50 cents.
  enter(tab, "Nights at stop 1", "1")
  enter(tab, "Nights at stop 2", "1")
  expect tab.has_text(css(".answer"), "Ptarmigan Winter is the cheapest you could bear, at $33.25.")
}

test "the biggest headline is set against what it pays for belongings alone" {
  tab = open_tab("/")
  tab.click("Mishaps")
  tab.click("Edit Daypack snatched")
  tab.click("Add a bill")
  tab.type("Amount of bill 1", "900")
  tab.click("Save")

  // Albatross pays $600 for valuables and $200 for the wallet, less $250.
  expect tab.texts(css(".catch")) == [
    "Albatross Platinum has the biggest baggage limit for your trip, $10,000. For the $4,115 of belongings in “Daypack snatched”, it pays $550.",
  ]

  // The suitcase's jacket is worth $252 to it, and the dive computer $120.
  tab.click("Remove Daypack snatched")
  expect tab.texts(css(".catch b")) == ["$122"]
  tab.click("Remove Suitcase lost")
  expect tab.count(css(".catch")) == 0
}

test "the summary says when the worst loss is the bad trip's, which can be borne to the cent" {
  tab = open_mishaps()
  catch_before = tab.texts(css(".catch"))
  tick(tab, ["Daypack snatched", "Suitcase lost", "Ski crash"])
  expect tab.texts(css(".chart .most b"))
    == ["$10,019", "$6,329", "$4,641", "$4,190", "$3,001.21", "$6,893", "$3,565", "$465"]
  expect tab.texts(css(".catch")) == catch_before
  for bearable in ["2500", "465"] {
    set_bearable(tab, bearable)
    expect shortlisted(tab) == ["Condor Complete"]
    expect tab.texts(css(".answer")) == [
      "Condor Complete is the cheapest you could bear, at $237. Your bad trip would leave you $465 out of pocket.",
    ]
  }

  set_bearable(tab, "464.99")
  expect shortlisted(tab).is_empty()
  expect tab.texts(css(".answer")) == [
    "No policy keeps your loss within $464.99. The nearest is Condor Complete, which could leave you $465 out of pocket on your bad trip.",
  ]
}

test "a bad trip that only equals a single mishap isn't blamed" {
  tab = open_mishaps()
  add_idea(tab, "Pickpocketed")
  tick(tab, ["Pickpocketed", "Daypack snatched"])
  expect tab.texts(css(".answer")) == [
    "Heron Classic is the cheapest you could bear, at $76. Your worst mishap would leave you $2,315 out of pocket.",
  ]

  set_bearable(tab, "100")
  expect tab.texts(css(".answer")) == [
    "No policy keeps your loss within $100. The nearest is Condor Complete, which could leave you $350 out of pocket.",
  ]
}

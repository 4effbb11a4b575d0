import test_tabs { css, open_tab }

with test_tabs

test "the summary names the cheapest policy that she could bear" {
  tab = open_tab("/")
  expect tab.texts(css(".answer")) == [
    "Heron Classic is the cheapest you could bear, at $76. Your worst mishap would leave you $2,315 out of pocket.",
  ]
  expect tab.texts(css(".funnel b")) == ["12", "8", "5"]
}

test "the biggest headline is set against what it pays for belongings alone" {
  tab = open_tab("/")
  tab.click("Mishaps")
  tab.click("Edit Daypack snatched")
  tab.click("Add a bill")
  tab.type("Amount of bill 1", "900")
  tab.click("Save")

  // Albatross pays $600 for valuables and $200 for the wallet, less $250.
  expect tab.texts(css(".catch")) == [
    "Albatross Platinum has the biggest baggage limit for your trip, $10,000. For the $4,115 of belongings in “Daypack snatched”, it pays $550.",
  ]

  // The suitcase's jacket is worth $252 to it, and the dive computer $120.
  tab.click("Remove Daypack snatched")
  expect tab.texts(css(".catch b")) == ["$122"]
  tab.click("Remove Suitcase lost")
  expect tab.count(css(".catch")) == 0
}

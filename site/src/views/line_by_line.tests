import test_tabs { BrowserTab, css, role }
import ../helpers { enter, open_example }

with test_tabs

fn finalists(tab: BrowserTab) -> List<Text> { tab.texts(css(".summaries h3")) }

// The first finalist's column, with each figure's label.
fn first_column(tab: BrowserTab) -> List<Text> {
  labels = tab.texts(css(".working .words"))
  amounts = tab.texts(css(".working td:nth-child(2) .amount"))
  List.filled_by(labels.size, i => "{labels[i]} {amounts[i]}")
}

test "the daypack under Heron Classic, as worked out by hand" {
  tab = open_example()
  tab.click("Compare Magpie Gadget")
  tab.click("Compare Kestrel Adventure")
  expect first_column(tab) == [
    "The mishap costs $4,115.00",
    "Exclusions –",
    "Depreciation −$817.50", "Camera −$540.00", "Zoom lens −$142.50", "Phone −$135.00",
    "Item caps −$582.50", "Camera −$510.00", "Zoom lens −$57.50", "Phone −$15.00",
    "Category caps −$350.00", "Cameras −$300.00", "Cash −$50.00",
    "Shared caps −$465.00", "Valuables −$450.00", "Money and papers −$15.00",
    "Headline limits –",
    "Deductibles −$100.00", "Baggage −$100.00",
    "The policy pays $1,800.00",
    "Camera $437.25", "Zoom lens $437.25", "Phone $546.56", "Cash $228.28", "Passport $150.66",
    "You lose $2,315.00",
  ]
  expect tab.texts(css(".figure.kind-step small")) == [
    "leaves $3,297.50", "leaves $2,715.00", "leaves $2,365.00", "leaves $1,900.00",
    "leaves $1,800.00",
  ]
  expect tab.texts(css(".figure.kind-cut small"))[2..] == [
    "15% off for age",
    "capped at $750 each",
    "capped at $750 each",
    "capped at $750 each",
    "capped at $1,200",
    "capped at $250",
    "capped at $1,500",
    "capped at $400",
    "$100 a claim",
  ]
}

test "each finalist has its own column, for the mishap that's chosen" {
  tab = open_example()
  tab.click(role(:tab, "Suitcase lost"))
  expect tab.texts(css(".working th"))
    == ["Step", "Heron Classic", "Magpie Gadget", "Kestrel Adventure"]
  expect tab.texts(css(".kind-payout .amount")) == ["$524.00", "$1,649.00", "$1,642.00"]
  expect tab.texts(css(".kind-own_loss .amount")) == ["$1,776.00", "$651.00", "$658.00"]
  expect tab.is_visible("Valuables: not covered in checked bags")
}

test "a summary sets the advertised limit against the payout" {
  tab = open_example()
  tab.click(role(:tab, "Ski crash"))
  magpie = ".summaries li:nth-child(2)"
  expect tab.texts(css("{magpie} :is(.headline, .pays)"))
    == ["“Medical up to $50,000”", "pays $10,300"]
  expect tab.attribute(css("{magpie} .paid"), "style") == "width: 82.4%;"
  expect tab.attribute(css("{magpie} .step-category_caps"), "style") == "width: 15.6%;"
  expect tab.attribute(css("{magpie} .step-deductibles"), "style") == "width: 2%;"
}

test "a finalist that the filter removes comes back when it's loosened" {
  tab = open_example()
  tab.click("Compare Magpie Gadget")
  tab.click("Compare Condor Complete")
  enter(tab, "Most you could lose, in dollars", "1500")
  expect finalists(tab) == ["Kestrel Adventure", "Condor Complete"]
  enter(tab, "Most you could lose, in dollars", "2500")
  tab.reload()
  expect finalists(tab) == ["Heron Classic", "Kestrel Adventure", "Condor Complete"]
}

test "the cheapest stand in when the filter removes all her picks" {
  tab = open_example()
  tab.click("Compare Magpie Gadget")
  enter(tab, "Most you could lose, in dollars", "1000")
  expect finalists(tab) == ["Tern Pole to Pole", "Condor Complete"]
}

test "with nothing ticked, it asks for a finalist" {
  tab = open_example()
  for name in finalists(tab) { tab.click("Compare {name}") }
  expect tab.is_visible("Tick a policy or two in your shortlist to see their working.")
}

test "removing the mishap that's shown falls back to the first" {
  tab = open_example()
  tab.click(role(:tab, "Ski crash"))
  tab.click("Mishaps")
  tab.click("Remove Ski crash")
  expect first_column(tab)[0] == "The mishap costs $4,115.00"
}

test "each thing's share of the payout is shown beside its cost" {
  tab = open_example()
  tab.click(role(:tab, "Suitcase lost"))
  expect tab.texts(css(".label.kind-share small")) == ["costs $1,400", "costs $420", "costs $480"]
}

test "a finalist that the filter hides is still hers after she swaps another" {
  tab = open_example()
  tab.click("Compare Magpie Gadget")
  enter(tab, "Most you could lose, in dollars", "1500")
  tab.click("Compare Kestrel Adventure")
  expect finalists(tab).is_empty()
  tab.click("Compare Condor Complete")
  enter(tab, "Most you could lose, in dollars", "2500")
  expect finalists(tab) == ["Heron Classic", "Condor Complete"]
}

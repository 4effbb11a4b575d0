import test_tabs { BrowserTab, css, open_tab, role }
import ../helpers {
  add_belonging, add_idea, add_theft, enter, entry, open_with_shirts, move_up_by_keyboard,
  open_example, open_mishaps, set_bearable, set_how_many, set_how_many_lost, shortlisted, tick,
  ticked,
}

with test_tabs

fn finalists(tab: BrowserTab) -> List<Text> { tab.texts(css(".summaries h3")) }

// The first finalist's column, with each figure's label.
fn first_column(tab: BrowserTab) -> List<Text> {
  labels = tab.texts(css(".working .words"))
  amounts = tab.texts(css(".working td:nth-child(2) .amount"))
  List.filled_by(labels.size, i => "{labels[i]} {amounts[i]}")
}

test "the daypack under Heron Classic, as worked out by hand" {
  tab = open_example()
  tab.click("Compare Magpie Gadget")
  tab.click("Compare Kestrel Adventure")
  expect first_column(tab) == [
    "The mishap costs $4,115.00",
    "Exclusions –",
    "Depreciation −$817.50", "Camera −$540.00", "Zoom lens −$142.50", "Phone −$135.00",
    "Item caps −$582.50", "Camera −$510.00", "Zoom lens −$57.50", "Phone −$15.00",
    "Category caps −$350.00", "Cameras −$300.00", "Cash −$50.00",
    "Shared caps −$465.00", "Valuables −$450.00", "Money and papers −$15.00",
    "Headline limits –",
    "Deductibles −$100.00", "Baggage −$100.00",
    "The policy pays $1,800.00",
    "Camera $437.25", "Zoom lens $437.25", "Phone $546.56", "Cash $228.28", "Passport $150.66",
    "You lose $2,315.00",
  ]
  expect tab.texts(css(".figure.kind-step small")) == [
    "leaves $3,297.50", "leaves $2,715.00", "leaves $2,365.00", "leaves $1,900.00",
    "leaves $1,800.00",
  ]
  expect tab.texts(css(".figure.kind-cut small"))[2..] == [
    "15% off for age",
    "capped at $750 each",
    "capped at $750 each",
    "capped at $750 each",
    "capped at $1,200",
    "capped at $250",
    "capped at $1,500",
    "capped at $400",
    "$100 a claim",
  ]
}

test "each finalist has its own column, for the mishap that's chosen" {
  tab = open_example()
  tab.click(role(:tab, "Suitcase lost"))
  expect tab.texts(css(".working th"))
    == ["Step", "Heron Classic", "Magpie Gadget", "Kestrel Adventure"]
  expect tab.texts(css(".kind-payout .amount")) == ["$524.00", "$1,649.00", "$1,642.00"]
  expect tab.texts(css(".kind-own_loss .amount")) == ["$1,776.00", "$651.00", "$658.00"]
  expect tab.is_visible("Valuables: not covered in checked bags")
}

test "a summary sets the advertised limit against the payout" {
  tab = open_example()
  tab.click(role(:tab, "Ski crash"))
  magpie = ".summaries li:nth-child(2)"
  expect tab.texts(css("{magpie} :is(.headline, .pays)"))
    == ["“Medical up to $50,000”", "pays $10,300"]
  expect tab.attribute(css("{magpie} .paid"), "style") == "width: 82.4%;"
  expect tab.attribute(css("{magpie} .step-category_caps"), "style") == "width: 15.6%;"
  expect tab.attribute(css("{magpie} .step-deductibles"), "style") == "width: 2%;"
}

test "a finalist that the filter removes comes back when it's loosened" {
  tab = open_example()
  tab.click("Compare Magpie Gadget")
  tab.click("Compare Condor Complete")
  set_bearable(tab, "1500")
  expect finalists(tab) == ["Kestrel Adventure", "Condor Complete"]
  set_bearable(tab, "2500")
  tab.reload()
  expect finalists(tab) == ["Heron Classic", "Kestrel Adventure", "Condor Complete"]
}

test "the cheapest stand in when the filter removes all her picks" {
  tab = open_example()
  tab.click("Compare Magpie Gadget")
  set_bearable(tab, "1000")
  expect finalists(tab) == ["Tern Pole to Pole", "Condor Complete"]
}

test "with nothing ticked, it asks for a finalist" {
  tab = open_example()
  for name in finalists(tab) { tab.click("Compare {name}") }
  expect tab.is_visible("Tick a policy or two in your shortlist to see their working.")
}

test "removing the mishap that's shown falls back to the first" {
  tab = open_example()
  tab.click(role(:tab, "Ski crash"))
  tab.click("Mishaps")
  tab.click("Remove Ski crash")
  expect first_column(tab)[0] == "The mishap costs $4,115.00"
}

test "each thing's share of the payout is shown beside its cost" {
  tab = open_example()
  tab.click(role(:tab, "Suitcase lost"))
  expect tab.texts(css(".label.kind-share small")) == ["costs $1,400", "costs $420", "costs $480"]
}

test "a finalist that the filter hides is still hers after she swaps another" {
  tab = open_example()
  tab.click("Compare Magpie Gadget")
  set_bearable(tab, "1500")
  tab.click("Compare Kestrel Adventure")
  expect finalists(tab).is_empty()
  tab.click("Compare Condor Complete")
  set_bearable(tab, "2500")
  expect finalists(tab) == ["Heron Classic", "Condor Complete"]
}

fn pick_only(tab: BrowserTab, policies: [Str]) {
  for policy in policies {
    if not tab.is_checked("Compare {policy}") { tab.click("Compare {policy}") }
  }

  for other in finalists(tab).filter(it => not policies.has(it)) { tab.click("Compare {other}") }
}

// Opens the bad trip's working, with just one finalist.
fn open_bad_trip(tab: BrowserTab, policy: Str) {
  pick_only(tab, [policy])
  tab.click(role(:tab, "Bad trip"))
}

// The trip's cost, her loss on it, and then what each claim pays.
fn trip_figures(tab: BrowserTab) -> List<Text> {
  tab.texts(css(".trip-cost b, .loses b, .claim .kind-payout .amount"))
}

test "the two bags under Magpie, as worked out by hand" {
  tab = open_mishaps()
  tick(tab, ["Daypack snatched", "Suitcase lost"])
  open_bad_trip(tab, "Magpie Gadget")
  expect tab.texts(css(".trip-cost, .pays, .loses"))
    == ["Your bad trip costs $6,415.", "pays $4,425", "you lose $1,990"]
  expect tab.texts(css(".claim h3")) == ["Mishap 1: Daypack snatched", "Mishap 2: Suitcase lost"]
  column = first_column(tab)
  expect column.has("The policy pays $3,447.50")
  expect column[column.find("The mishap costs $2,300.00") else 0..] == [
    "The mishap costs $2,300.00",
    "Exclusions –",
    "Depreciation −$576.00", "Laptop −$210.00", "Ski jacket −$126.00", "Dive computer −$240.00",
    "Item caps –",
    "Category caps –",
    "Shared caps −$378.15", "Valuables −$378.15",
    "Headline limits −$293.35", "Baggage −$293.35",
    "Deductibles −$75.00", "Baggage −$75.00",
    "The policy pays $977.50", "Laptop $589.66", "Ski jacket $213.54", "Dive computer $174.30",
    "You lose $1,322.50",
    "Baggage $75.00", "Medical $50,000.00", "Disruption $1,000.00",
  ]
  expect tab.texts(css(".claim + .claim .figure.kind-cut small"))[3..]
    == ["$811.85 left of $4,000", "$1,052.50 left of $4,500", "$75 a claim"]
  expect tab.texts(css(".figure.kind-left small")) == ["of $4,500", "of $50,000", "of $1,000"]

  tab.click(role(:tab, "Suitcase lost"))
  expect tab.texts(css(".kind-payout .amount")) == ["$1,649.00"]
}

test "the order of the two bags changes what's paid, and one Undo changes it back" {
  tab = open_mishaps()
  tick(tab, ["Daypack snatched", "Suitcase lost"])
  set_bearable(tab, "3300")
  for name in ["Magpie Gadget", "Tern Pole to Pole"] { expect tab.is_checked("Compare {name}") }
  tab.click("Compare Magpie Gadget")
  tab.click(role(:tab, "Bad trip"))
  expect finalists(tab) == ["Kestrel Adventure", "Tern Pole to Pole"]
  first_order: List<Text> = [
    "$6,415", "$3,001.21", "$3,265", "$2,665.00", "$3,150.00", "$748.79", "$0.00",
  ]
  expect trip_figures(tab) == first_order

  move_up_by_keyboard(tab, "Suitcase lost")
  expect tab.texts(css(".claim h3")) == ["Mishap 1: Suitcase lost", "Mishap 2: Daypack snatched"]
  expect trip_figures(tab)
    == ["$6,415", "$3,031.75", "$3,265", "$1,642.00", "$1,602.00", "$1,741.25", "$1,548.00"]
  tab.click("Undo")
  expect trip_figures(tab) == first_order
}

test "a belonging that's gone is named, and stays gone though nothing was paid for it" {
  tab = open_mishaps()
  car = "Rental car broken into"
  add_idea(tab, car)
  tick(tab, [car, "Daypack snatched"])
  set_bearable(tab, "6000")
  open_bad_trip(tab, "Kestrel Adventure")
  expect trip_figures(tab) == ["$6,415", "$3,750", "$2,665.00", "$0.00"]
  expect tab.texts(css(".claim + .claim :is(h3, .gone)")) == [
    "Mishap 4: {car}",
    "Already lost in “Daypack snatched” (mishap 1): Camera, Zoom lens, Phone.",
  ]
  expect tab.texts(css("#shortlist tr:has([aria-label='Compare Kestrel Adventure']) .worst"))
    == ["$5,950"]

  move_up_by_keyboard(tab, car, places: 3)
  expect not shortlisted(tab).has("Kestrel Adventure")
  set_bearable(tab, "6150")
  expect trip_figures(tab) == ["$6,415", "$6,150", "$0.00", "$265.00"]
  expect tab.texts(css(".claim + .claim .kind-share .words")) == ["Cash", "Passport"]
}

test "a claim with nothing left in it costs nothing, and takes no deductible" {
  tab = open_mishaps()
  add_idea(tab, "Pickpocketed")
  tick(tab, ["Pickpocketed", "Daypack snatched"])
  open_bad_trip(tab, "Heron Classic")
  expect trip_figures(tab) == ["$4,115", "$2,315", "$1,800.00", "$0.00"]
  expect tab.texts(css(".claim + .claim .amount"))
    == ["$0.00", "–", "–", "–", "–", "–", "–", "–", "$0.00", "$0.00"]

  // Its tab goes with the bad trip, and the first mishap's stands in.
  tab.click("Remove Daypack snatched")
  expect first_column(tab)[0] == "The mishap costs $2,300.00"
}

fn shown_tab(tab: BrowserTab) -> List<Text> {
  tab.texts(css("#line-by-line [role=tab][aria-selected=true]"))
}

test "the bad trip's tab is shown again when Undo brings the bad trip back" {
  tab = open_mishaps()
  set_bearable(tab, "5000")
  tick(tab, ["Daypack snatched", "Suitcase lost"])
  tab.click(role(:tab, "Bad trip"))
  tick(tab, ["Suitcase lost"])
  expect shown_tab(tab) == ["Daypack snatched"]
  tab.click("Undo")
  expect shown_tab(tab) == ["Bad trip"] and tab.is_visible("Your bad trip costs $6,415.")
}

test "the mishap that's shown stays shown when it's moved or renamed" {
  tab = open_mishaps()
  tab.click(role(:tab, "Ski crash"))
  move_up_by_keyboard(tab, "Ski crash")
  tab.click("Edit Ski crash")
  enter(tab, "Name", "Fall")
  expect shown_tab(tab) == ["Fall"] and first_column(tab)[0] == "The mishap costs $12,500.00"
}

test "bills share what's left of a category cap" {
  tab = open_mishaps()
  for item in ["Add a mishap", "Something else", "Add a bill"] { tab.click(item) }
  tab.type("Name", "Broken tooth")
  tab.type("What happened", "An accident")
  tab.type("Kind of bill 1", "Dental care")
  enter(tab, "Amount of bill 1", "600")
  tick(tab, ["Broken tooth", "Ski crash"])
  expect not shortlisted(tab).has("Magpie Gadget")
    and tab.texts(css(".chart .most b"))[3] == "$2,800"

  notes = css(".claim + .claim .figure.kind-cut small")
  open_bad_trip(tab, "Kestrel Adventure")
  expect trip_figures(tab) == ["$13,100", "$300", "$12,500.00", "$300.00"]
  expect tab.texts(notes) == ["$300 left of $1,500"]
  open_bad_trip(tab, "Heron Classic")
  expect trip_figures(tab) == ["$13,100", "$1,150", "$11,950.00", "$0.00"]
  expect tab.texts(notes) == ["$6.22 left of $750", "$100 a claim"]
}

test "all three mishaps make a trip of $18,915" {
  tab = open_mishaps()
  tick(tab, ["Daypack snatched", "Suitcase lost", "Ski crash"])
  open_bad_trip(tab, "Condor Complete")
  expect trip_figures(tab) == ["$18,915", "$465", "$3,765.00", "$2,185.00", "$12,500.00"]
}

test "ticks from a second tab outlast a form that was open, with the same figures" {
  first = open_mishaps()
  first.click("Edit Suitcase lost")
  second = open_tab("/")
  second.click("Mishaps")
  tick(second, ["Daypack snatched", "Suitcase lost"])
  enter(first, "Name", "Case gone")
  for tab in [first, second] {
    expect ticked(tab) == ["Daypack snatched", "Case gone"]
    tab.click(role(:tab, "Bad trip"))
    expect finalists(tab) == ["Magpie Gadget", "Condor Complete"]
    expect trip_figures(tab)[..3] == ["$6,415", "$1,990", "$465"]
  }
}

fn open_stolen_laundry() -> BrowserTab {
  tab = open_with_shirts()
  add_theft(tab, "Laundry stolen", "Shirt")
  set_bearable(tab, "5000")
  pick_only(tab, ["Sparrow Saver", "Albatross Platinum", "Condor Complete"])
  tab.click(role(:tab, "Laundry stolen"))
  tab
}

test "ten shirts have one row, and no item cap cuts them" {
  tab = open_stolen_laundry()
  expect entry(tab, "Laundry stolen") == ["Laundry stolen", "Shirt × 10", "$600"]
  expect finalists(tab) == ["Sparrow Saver", "Albatross Platinum", "Condor Complete"]
  expect tab.texts(css(".pays b")) == ["$330", "$230", "$550"]
  expect first_column(tab) == [
    "The mishap costs $600.00",
    "Exclusions –",
    "Depreciation −$120.00", "Shirt × 10 −$120.00",
    "Item caps –",
    "Category caps –",
    "Shared caps –",
    "Headline limits –",
    "Deductibles −$150.00", "Baggage −$150.00",
    "The policy pays $330.00", "Shirt × 10 $330.00",
    "You lose $270.00",
  ]
  expect tab.texts(css(".label.kind-share small")) == ["costs $600"]
}

test "each of seven socks has its own depreciation rounded" {
  tab = open_example()
  add_belonging(tab, "Socks", "19.99", category: "Clothes and luggage", count: "7", age: "1")
  add_theft(tab, "Socks stolen", "Socks")
  expect entry(tab, "Socks stolen") == ["Socks stolen", "Socks × 7", "$139.93"]
  tab.click(role(:tab, "Socks stolen"))
  expect finalists(tab)[..2] == ["Heron Classic", "Magpie Gadget"]
  expect tab.texts(css(".figure.kind-cut .amount"))[..2] == ["−$13.93", "−$20.93"]
  expect tab.texts(css(".pays b"))[..2] == ["$26", "$44"]
}

test "four of the ten shirts are paid as four, after a reload too" {
  tab = open_stolen_laundry()
  set_how_many_lost(tab, "Laundry stolen", "Shirt", "4")
  for _ in 0..2 {
    for target in ["Mishaps", "Laundry stolen"] { tab.click(role(:tab, target)) }
    expect entry(tab, "Laundry stolen") == ["Laundry stolen", "Shirt × 4", "$240"]
    expect tab.texts(css(".pays b")) == ["$42", "$0", "$190"]
    expect first_column(tab).filter(it => it.starts_with("Shirt"))
      == ["Shirt × 4 −$48.00", "Shirt × 4 $42.00"]
    tab.reload()
  }
}

test "three lenses have an item cap each, and losing one of them is the example again" {
  set_time_limit(2m)
  tab = open_mishaps()
  set_bearable(tab, "5000")
  pick_only(tab, ["Heron Classic"])
  figures = css(".verdict, .chart .most b, #shortlist, #line-by-line")
  with_one_lens = tab.texts(figures)

  set_how_many(tab, "Zoom lens", "3")
  expect first_column(tab).has("Zoom lens × 3 −$172.50") and tab.texts(css(".pays b")) == ["$1,800"]
  expect tab.has_text(css(".catch"), "For the $6,015 of belongings")
  set_bearable(tab, "2500")
  expect shortlisted(tab) == ["Magpie Gadget", "Condor Complete"]
  expect tab.texts(css("#shortlist .worst")) == ["$2,470", "$2,250"]
  expect tab.texts(css(".pays b"))[0] == "$3,545"
  expect first_column(tab).has("Zoom lens × 3 $1,575.40")

  set_bearable(tab, "5000")
  set_how_many_lost(tab, "Daypack snatched", "Zoom lens", "1")
  expect entry(tab, "Daypack snatched")[2] == "$4,115" and tab.texts(figures) == with_one_lens
  tab.click("Undo")
  expect entry(tab, "Daypack snatched")[2] == "$6,015"
}

fn open_shirts_in_both_bags(in_daypack: Str, in_suitcase: Str) -> BrowserTab {
  tab = open_with_shirts()
  set_how_many_lost(tab, "Daypack snatched", "Shirt", in_daypack)
  set_how_many_lost(tab, "Suitcase lost", "Shirt", in_suitcase)
  tick(tab, ["Daypack snatched", "Suitcase lost"])
  tab
}

test "shirts that are split between two bags are all lost on the bad trip" {
  tab = open_shirts_in_both_bags("4", "6")
  expect tab.texts(css(".entries .number"))[..2] == ["$4,355", "$2,660"]
  expect tab.texts(css("#shortlist :is(.policy b, .worst)")) == ["Condor Complete", "$1,065"]
  set_bearable(tab, "3000")
  expect shortlisted(tab) == ["Magpie Gadget", "Condor Complete"]
  open_bad_trip(tab, "Magpie Gadget")
  expect trip_figures(tab) == ["$7,015", "$2,590", "$3,651.50", "$773.50"]
  expect tab.count(css(".gone")) == 0
}

test "the second bag loses only the shirts that the first has left, and says where the rest went" {
  tab = open_shirts_in_both_bags("7", each("6", ""))
  open_bad_trip(tab, "Condor Complete")
  expect trip_figures(tab)[0] == "$7,015"
  expect tab.texts(css(".kind-share .words")).filter(it => it.starts_with("Shirt"))
    == ["Shirt × 7", "Shirt × 3"]
  expect tab.texts(css(".gone")) == ["Already lost in “Daypack snatched” (mishap 1): Shirt × 7."]
}

import json
import test_tabs { BrowserTab, css, open_tab, role, wait }
import time { Date }
import ./helpers {
  enter, open_with_shirts, set_bearable, set_how_many, set_how_many_lost, shortlisted, tick,
}
import ./rules/activities { Activity }
import ./rules/bad_trip { incidents_in }
import ./rules/catalog { policies }
import ./rules/categories { Category, Section }
import ./rules/comparison
import ./rules/cover { missed_days }
import ./rules/money { Usd, brief, exact }
import ./rules/places { Place }
import ./rules/plan { Belonging, Bill, Mishap, Plan }
import ./rules/settlement { total_in }
import ./rules/terms { Age, Cause, Count }
import ./rules/trip { Stop, Trip }

with test_tabs

test "the README's worked example runs as shown" {
  tab = open_tab("/")
  expect tab.texts(css(".answer")) == [
    "Heron Classic is the cheapest you could bear, at $76. Your worst mishap would leave you $2,315 out of pocket.",
  ]
  expect tab.texts(css(".funnel b")) == ["12", "8", "5"] and tab.count(css("#dropped h3")) == 4

  for name in ["Magpie Gadget", "Kestrel Adventure"] { tab.click("Compare {name}") }
  expect tab.texts(css("#line-by-line [aria-selected=true]")) == ["Daypack snatched"]
  expect tab.texts(css(".working th")) == ["Step", "Heron Classic"]
  expect tab.texts(css(".working div:not(.kind-cut, .kind-share) > :is(.words, .amount)")) == [
    "The mishap costs", "$4,115.00",
    "Exclusions", "–",
    "Depreciation", "−$817.50",
    "Item caps", "−$582.50",
    "Category caps", "−$350.00",
    "Shared caps", "−$465.00",
    "Headline limits", "–",
    "Deductibles", "−$100.00",
    "The policy pays", "$1,800.00",
    "You lose", "$2,315.00",
  ]
}

test "the page survives being used at random" {
  set_time_limit(5m)
  tab = open_tab("/")
  tab.click(each("Trip", "Belongings", "Mishaps"))
  tab.run_random_steps(120)
}

test "the page survives being used at random, with a bad trip's working open" {
  set_time_limit(5m)
  tab = open_tab("/")
  tab.click("Mishaps")
  tick(tab, ["Daypack snatched", "Suitcase lost", "Ski crash"])
  tab.click(role(:tab, "Bad trip"))
  tab.run_random_steps(120)
}

test "the page fits a phone" {
  set_time_limit(120s)
  tab = open_tab("/")
  tab.resize(360, 740)
  expect not tab.overflows_horizontally(css("html"))
  tab.click("Mishaps")
  tab.click("Edit Ski crash")
  expect not tab.overflows_horizontally(css("dialog"))
}

fn expect_room_for(tab: BrowserTab, field: Str, width: Int) {
  tab.type(field, "10")
  box = tab.bounding_box(field)
  expect tab.value(field) == "10" and not tab.overflows_horizontally(field)
  expect box.x >= 0.0 and box.width >= 48.0 and box.x + box.width <= F64(width)
  expect not tab.overflows_horizontally(css("html, dialog"))
}

test "both forms fit a phone, with room for their numbers" {
  set_time_limit(2m)
  width = each(320, 390)
  tab = open_with_shirts()
  tab.resize(width, 800)
  tab.click("Edit Shirt")
  expect_room_for(tab, "How many", width)
  for target in ["Cancel", "Mishaps", "Edit Suitcase lost", "Shirt"] { tab.click(target) }
  expect_room_for(tab, "Shirt: how many are lost", width)
}

const long_name = "W".repeat(40)

fn open_with_long_names(width: Int) -> BrowserTab {
  tab = open_tab("/")
  tab.resize(width, 2400)  // It's tall so that a hover needn't scroll, which hides tooltips.
  enter(tab, "Activities at stop 1", long_name)
  for (part, entry) in [("Belongings", "Edit Camera"), ("Mishaps", "Edit Daypack snatched")] {
    tab.click(part)
    tab.click(entry)
    enter(tab, "Name", long_name)
  }

  tab
}

test "names of 40 W's don't push the summary off a phone's screen" {
  set_time_limit(120s)
  tab = open_with_long_names(390)
  expect tab.has_text(css(".verdict"), long_name)
  expect not tab.overflows_horizontally(css("html"))
  expect not tab.overflows_horizontally(css(".verdict, .verdict p"))
}

// Nothing may spill, be cut off or need scrolling to, apart from a row of tabs, which scrolls.
fn expect_fit(tab: BrowserTab) {
  for box in [
    "html", ".verdict", ".sheet", ".stop", ".chip", ".chip *", ".entry", ".losses", ".legend",
    ".cards > li", "dialog", ".things label", "td", "th",
  ] {
    if tab.count(css(box)) == 0 { continue }
    expect (box, tab.overflows_horizontally(css(box))) == (box, false)
  }

  sheet = tab.bounding_box(css("#shortlist"))
  expect tab.bounding_boxes(css("#shortlist .loss"))
    .all(it => it.x + it.width <= sheet.x + sheet.width)
  row = tab.bounding_box(css("#line-by-line [role=tablist]"))
  expect tab.bounding_boxes(css("#line-by-line [role=tab]")).all(it => it.width <= row.width)
}

test "long names fit wherever they're shown" {
  set_time_limit(3m)
  tab = open_with_long_names(each(320, 390, 1280))
  tab.hover(css(".chart li:first-child .dot", text: "1"))
  wait(1s)
  expect tab.has_text(role(:tooltip), long_name) and not tab.overflows_horizontally(role(:tooltip))
  for target in [
    "Each loss with Condor Complete",
    "Trip",
    "Belongings",
    "Mishaps",
    "Edit {long_name}",
  ] {
    tab.click(target)
    expect_fit(tab)
  }
}

test "99 of the dearest thing fit the lists and the form, with a long name in a refusal" {
  set_time_limit(3m)
  tab = open_with_long_names(each(320, 390))
  for target in ["Belongings", "Edit {long_name}"] { tab.click(target) }
  enter(tab, "Cost to replace, in dollars", "999,999.99")
  set_how_many(tab, long_name, "99")
  expect not tab.overflows_horizontally(css("html, .entry"))
  set_how_many_lost(tab, long_name, long_name, "100")
  expect tab.has_text(css("dialog .alert"), long_name)
  expect not tab.overflows_horizontally(css("html, .entry, dialog, dialog .alert, .things label"))
}

test "the bad trip fits wherever it's shown, with a long name for what took her camera" {
  set_time_limit(3m)
  tab = open_with_long_names(each(320, 390, 1280))
  for target in ["Edit Suitcase lost", long_name, "Save"] { tab.click(target) }
  tick(tab, [long_name, "Suitcase lost"])
  set_bearable(tab, "5000")
  tab.click("Each loss with Condor Complete")
  tab.click(role(:tab, "Bad trip"))
  expect tab.has_text(css(".gone"), long_name)
  expect_fit(tab)
  expect not tab.overflows_horizontally(css(".claim h3, .gone, .summaries li"))
}

test "on a phone, the bad trip's working fits, and Magpie's mark and dots can be read" {
  set_time_limit(120s)
  tab = open_tab("/")
  tab.resize(390, 800)
  tab.click("Mishaps")
  tick(tab, ["Daypack snatched", "Suitcase lost"])
  tab.click(role(:tab, "Bad trip"))
  expect not tab.overflows_horizontally(css("html, .working"))
  dots = tab.bounding_boxes(css(".chart li:nth-child(4) .track .dot"))
  expect dots.size == 4 and (dots[3].width, dots[3].height) == (dots[0].width, dots[0].height)
  for i, dot in dots { expect not dots[..i].any(other => other.overlaps(dot)) }

  // The tab is in view, and the working fits three finalists, two with a million for medical bills.
  set_bearable(tab, "3300")
  for name in ["Magpie Gadget", "Condor Complete"] { tab.click("Compare {name}") }
  expect tab.count(css(".summaries li")) == 3
  expect not tab.overflows_horizontally(css(".working, #line-by-line [role=tablist]"))
}

// These are sized so that a trip is covered by some of the policies, and not by all.
type Month = Int where 1 <= it <= 12
type Stay = Int where 0 <= it <= 20
type Price = Usd where 0 < it <= 5000
type Stops = List<(Place, Stay, Activity?)> where 1 <= it.size <= 3
type Few = Count where it <= 4
type Things = List<(Category, Price, Age, Few)> where it.size <= 4
type Troubles = List<(Cause, Category, Price, Few?)> where 1 <= it.size <= 3

// Each mishap has one bill, and one belonging fewer than the mishap before it. It loses the
// same number of each, or all of them.
fn plan_of(month: Month, stops: Stops, things: Things, troubles: Troubles) -> Plan {
  var made = Plan { trip: Trip { departure: Date { year: 2031, month, day: 20 } } }
  for (place, nights, activity) in stops {
    activities: List<Activity> = if activity is some(it) { [it] } else { [] }
    made.trip.stops.push(Stop { id: made.unused_id(), place, nights, activities })
  }

  for (category, cost, age, count) in things {
    expect made.save_belonging(Belonging {
      id: made.unused_id(),
      name: "Thing",
      category,
      cost,
      age,
      count,
    })
  }

  for i, (cause, category, cost, number) in troubles {
    belonging_ids = made.belongings[min(i, things.size)..].map(it => it.id)
    expect made.save_mishap(Mishap {
      id: made.unused_id(),
      title: "Mishap {i}",
      cause,
      belonging_ids,
      lost_counts: if number is some(count) {
        Map.of(belonging_ids, id => (id, count))
      } else {
        Map()
      },
      bills: [Bill { category, cost }],
    })
  }

  made
}

// The rules' answers are proved, so this checks that they're the ones that reach the screen.
test "the page shows what the rules work out, for any plan" (
  month: Month,
  stops: Stops,
  things: Things,
  troubles: Troubles,
  bearable: Price,
) {
  set_time_limit(10m)
  entered = plan_of(month, stops, things, troubles)
  tab = open_tab("/")
  tab.store(:unsent, "plan", json.encode(entered))
  tab.store(:local, "choices", "\{\"bearable\":\"{bearable}\"}")
  tab.reload()

  quotes = comparison.quotes_for(policies, entered)
  listed = comparison.shortlist(quotes, bearable)
  expect tab.texts(css(".funnel b")) == ["12", "{quotes.size}", "{listed.size}"]
  expect tab.texts(css(".chart .most b")) == quotes.map(it => brief(it.worst_loss()))
  if (listed.first() else comparison.nearest(quotes)) is some(named) {
    expect tab.texts(css(".answer em")) == [named.policy.name, brief(named.worst_loss())]
  }

  // Each loss is there as plain text, behind a named button, whether or not the policy is out.
  for quote in quotes {
    tab.click(role(:button, "Each loss with {quote.policy.name}"))
  }

  expect tab.texts(css(".losses dd:not([aria-hidden] *)"))
    == quotes.flat_map(it => it.settlements).map(it => brief(it.own_loss()))

  settlements = listed.flat_map(it => it.settlements)
  expect shortlisted(tab) == listed.map(it => it.policy.name)
  expect tab.texts(css("#shortlist .price")) == listed.map(it => brief(it.price))
  expect tab.texts(css("#shortlist .loss")) == settlements.map(it => brief(it.own_loss()))
  expect tab.texts(css("#shortlist .paid")) == settlements.map(it => "pays {brief(it.payout())}")

  dropped = comparison.dropped_for(policies, entered)
  length = entered.trip.day_count().with_noun("day", "days")
  expect tab.texts(css("#dropped h3")) == dropped.map(it => it.policy.name)
  expect tab.texts(css("#dropped .count"))
    == dropped.map(it => "Misses {missed_days(it.gaps).size} of {length}")
}

type MoreTroubles = List<(Cause, Category, Price, Few?)> where 2 <= it.size <= 3

// The mishaps are reversed, so that each has one belonging more than the one before, and some
// or all of the rest are gone.
test "the page shows what the rules work out, for any bad trip" (
  things: Things,
  troubles: MoreTroubles,
  is_middle_left_out: Bool,
) {
  set_time_limit(10m)
  var entered = plan_of(6, [(:antarctica, 7, none)], things, troubles)
  entered.mishaps.reverse()
  entered.ticked_ids = entered.mishaps.map(it => it.id)
  if is_middle_left_out and troubles.size == 3 { _ = entered.ticked_ids.remove(1) }
  tab = open_tab("/")
  tab.store(:unsent, "plan", json.encode(entered))
  tab.store(:local, "choices", `{"bearable":100000}`)  // No generated plan costs this much.
  tab.reload()
  tab.click(role(:tab, "Bad trip"))

  // Three policies cover Antarctica, so all of them are finalists.
  quotes = comparison.quotes_for(policies, entered)
  trips = quotes.filter_map(it => it.bad_trip)
  own_losses = trips.map(it => brief(it.whole.own_loss()))
  expect trips.size == 3
  expect tab.texts(css(".chart .most b")) == quotes.map(it => brief(it.worst_loss()))
  expect tab.has_text(css(".answer"), "bad trip") == quotes[0].is_bad_trip_worst()
  expect tab.texts(css("#shortlist td:nth-child(4) .loss")) == own_losses
  expect tab.texts(css(".loses b")) == own_losses
  expect tab.texts(css(".pays b")) == trips.map(it => brief(it.whole.payout()))
  expect tab.texts(css(".trip-cost b")) == [brief(trips[0].whole.cost())]

  incidents = incidents_in(entered)
  claims =
    List.filled_by(incidents.size, turn => trips.map(it => it.claims[turn])).flat_map(it => it)
  expect tab.texts(css(".kind-payout .amount")) == claims.map(it => exact(it.payout()))
  expect tab.texts(css(".kind-own_loss .amount")) == claims.map(it => exact(it.own_loss()))
  expect tab.texts(css(".gone")).sum(it => it.split_text("Thing").list().size - 1)
    == incidents.sum(it => it.gone.size)
  expect tab.texts(css(".kind-left .amount")) == Section.all.flat_map(section => {
    List.filled_by(3, i => {
      headline = quotes[i].policy.headline(section) else 0
      exact(headline - total_in(trips[i].whole.lines, :section(section)))
    })
  })
}

// Which activities a stop gets from what she types. The notes on those that are refused are in
// activity_notes.tests, and what Enter picks is in activity_enter.tests.
import json
import random
import test_tabs { css, open_tab }
import ../helpers { dropped_card, enter, open_example, shortlisted, while_asleep }
import ../rules/activities
import ../rules/plan { Plan }
import ./activity_helpers { Exit, first_activities, type_activity }

with test_tabs

test "giving up the risky activities brings a policy back" {
  tab = open_example()
  tab.click(css(".stops li:first-of-type .chip-remove"))
  expect tab.texts(css("#dropped h3")).has("Dove City Break")
  tab.click(css(".chip:first-of-type .chip-remove"))
  expect not tab.texts(css("#dropped h3")).has("Dove City Break")
}

test "an activity that she types and then leaves is counted" {
  tab = open_example()
  tab.type("Activities at stop 1", "Paragliding")
  tab.focus("Add a stop")
  expect shortlisted(tab) == ["Kestrel Adventure", "Condor Complete"]
}

test "an activity is offered even with the space that a phone's keyboard adds" {
  tab = open_example()
  tab.type("Activities at stop 1", "rafting ")
  expect tab.texts(css("[role=option]")) == ["Rafting"]
}

test "every activity is counted, however she spells it and leaves the field" {
  set_time_limit(5m)
  exit = each(Exit.enter, :tab_key, :click_outside, :other_part)
  tab = open_tab("/")
  tab.click("Start blank")
  tab.click("Add a stop")
  for i, activity in activities.listed {
    label = activity.label()
    spellings: List<Text> = [
      label,
      "{label.lower_ascii()} ",
      " {label.upper_ascii()}.",
      if label.has('-') { label.replace("-", " ") } else { label.replace(" ", "-") },
    ]

    type_activity(tab, spellings[(i + Int(exit)) % spellings.size], exit: exit)
    expect first_activities(tab) == activities.listed[..i + 1].map(it => Text(it.label()))
  }
}

// ## Activities of her own

test "an activity of her own is marked, added once and undone like any other" {
  set_time_limit(2m)
  exit = each(Exit.enter, :tab_key, :click_outside)
  tab = open_example()
  for text in ["skydiving", " SKYDIVING ", "?"] { type_activity(tab, text, exit: exit) }
  expect tab.count(css(".uncounted")) == 1
  type_activity(tab, "rafting ", exit: exit)
  expect first_activities(tab) == ["Skiing", "skydiving (not on the list)", "Rafting"]
  for _ in 0..2 { tab.click("Undo") }
  expect first_activities(tab) == ["Skiing"]
}

test "she can correct an activity of her own, and it stays if the correction is refused" {
  tab = open_example()
  type_activity(tab, "skydivng", exit: :enter)
  for (text, left) in [("skydiving", "skydiving"), ("Skydiving", "Skydiving"), ("?", "Skydiving")] {
    tab.press("backspace")
    type_activity(tab, text, exit: :enter)
    expect first_activities(tab) == ["Skiing", "{left} (not on the list)"]
  }
}

test "skydiving rules out the policies that don't cover it, until she removes it" {
  tab = open_example()
  type_activity(tab, "skydiving", exit: :tab_key)
  for is_reloaded in [false, true] {
    if is_reloaded { tab.reload() }
    expect tab.texts(css(".answer")) == [
      "Kestrel Adventure is the cheapest you could bear, at $118. Your worst mishap would leave you $1,450 out of pocket.",
    ]
    expect tab.texts(css(".funnel b")) == ["12", "2", "2"]
    expect shortlisted(tab) == ["Kestrel Adventure", "Condor Complete"]
    expect dropped_card(tab, "Heron Classic")
      == ["Misses 8 of 16 days", "skydiving isn't covered", "Mar 19 – Mar 26"]
    expect dropped_card(tab, "Goldfinch Card")[0] == "Misses 9 of 16 days"
    expect dropped_card(tab, "Ptarmigan Winter")[0] == "Misses 11 of 16 days"
  }

  tab.click("Remove: skydiving")
  expect tab.texts(css(".funnel b")) == ["12", "8", "5"]
  expect (shortlisted(tab)[0], tab.texts(css("#shortlist .price"))[0]) == ("Heron Classic", "$76")
}

const keys: List<Text> = ["a", "S", "ski", "diving", "é", "ж", "滑", "4", " ", "-", ".", "'", "<"]

// No listed activity has a z, so these words fit none. They're drawn in a loop, since a new tab for
// each would take minutes.
test "whatever else she says she'll do, only the policies for any activity are offered" {
  set_time_limit(5m)
  exit = each(Exit.all)
  var rng = random.new(Int(exit))
  tab = open_example()
  for size in 1..=6 {
    var parts = List.filled_by(size, i => if i == 0 { "z" } else { keys[rng.below(keys.size)] })
    rng.shuffle(edit parts)
    type_activity(tab, parts.join(""), exit: exit)
    tab.reload()
    expect tab.texts(css(".chart .name b")) == ["Kestrel Adventure", "Condor Complete"]

    shown = parts.join("").words().list().join(" ")
    expect dropped_card(tab, "Heron Classic")[1..] == ["{shown} isn't covered", "Mar 19 – Mar 26"]
    tab.click("Remove: {shown}")
  }
}

test "an activity of her own is shared between tabs" {
  first = open_example()
  second = open_tab("/")
  enter(first, "Activities at stop 1", "skydiving")
  expect shortlisted(second) == ["Kestrel Adventure", "Condor Complete"]
  second.click("Remove: skydiving")
  expect shortlisted(first).size == 5
}

test "a tab that was asleep neither erases nor repeats the activities of her own from meanwhile" {
  tab = open_example()
  while_asleep(tab, other => {
    for words in ["caving", "Skydiving"] { enter(other, "Activities at stop 1", words) }
  })

  enter(tab, "Activities at stop 1", "skydiving")
  kept = json.decode<Plan>(tab.stored(:unsent, "plan") else "")
  expect kept.trip.stops[0].activities == [:skiing, :own("caving"), :own("Skydiving")]
}

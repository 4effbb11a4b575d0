// The notes on activities that are refused, and how long they stay.
import random
import test_tabs { css, open_tab }
import ../helpers { enter, move_up_by_keyboard, open_example }
import ../rules/activities
import ./activity_helpers {
  Exit, cliffs, finish_entry, first_activities, notes, paste_activity, type_activity,
}

with test_tabs

test "words that are refused get a note, and don't stay in the field as if they were counted" {
  set_time_limit(2m)
  exit = each(Exit.enter, :tab_key, :click_outside)
  tab = open_example()
  for (text, advice) in [
    ("ing", "Pick an activity from the list."),
    ("?", "An activity needs at least one letter."),
    ("42", "An activity needs at least one letter."),
    ("W".repeat(41), "An activity can have up to 40 characters."),
  ] {
    // Where the list offers several, Enter picks the one that's highlighted.
    if text == "ing" and exit == :enter { continue }
    type_activity(tab, text, exit: exit)
    expect first_activities(tab) == ["Skiing"] and tab.value("Activities at stop 1") == ""
    expect tab.is_visible("“{text}” isn't counted. {advice}")
  }

  type_activity(tab, "ski", exit: exit)
  expect first_activities(tab) == ["Skiing"] and tab.count(css(".uncounted")) == 0
}

test "a period or a hyphen isn't taken for the first activity on the list" {
  tab = open_example()
  type_activity(tab, each(".", "-"), exit: :enter)
  expect first_activities(tab) == ["Skiing"] and tab.count(css(".uncounted")) == 1
}

test "a refused part of a list keeps its note, until she comes back and adds another activity" {
  set_time_limit(2m)
  tab = open_tab("/")
  list = each("{cliffs}, hiking", "hiking, {cliffs}")
  if each(false, true) { paste_activity(tab, list) } else { type_activity(tab, list) }

  tab.press(each("tab", "enter"))
  expect first_activities(tab) == ["Skiing", "Hiking"]
  expect notes(tab) == ["“{cliffs}” isn't counted. An activity can have up to 40 characters."]

  type_activity(tab, "Paragliding", exit: :enter)
  expect notes(tab).is_empty()
  expect tab.has_text(css(".answer"), "Kestrel Adventure is the cheapest you could bear, at $118.")
}

test "two refused parts of a list get a note each" {
  tab = open_tab("/")
  type_activity(tab, "ing; 42, Golf", exit: :tab_key)
  expect first_activities(tab) == ["Skiing", "Golf (not on the list)"]
  expect notes(tab) == [
    "“ing” isn't counted. Pick an activity from the list.",
    "“42” isn't counted. An activity needs at least one letter.",
  ]
}

// Each list has three parts, and the lists go through every choice of which ones are refused.
test "every part of a list is counted or has its own note, however she enters it and goes on" {
  set_time_limit(5m)
  (is_pasted, exit) = (each(false, true), each(Exit.all))
  var rng = random.new(Int(exit)), counted: List<Text> = ["Skiing"]
  var unused = activities.listed.filter(it => it != :skiing).map(it => Text(it.label()))
  tab = open_tab("/")
  for pattern in reverse 0..8 {
    var list = "", refused = List<Text>()
    for at in 0..3 {
      number = 3 * pattern + at
      if (pattern >> at) & 1 == 1 {
        // Enter would pick from the list for words that fit several, so those don't come last.
        var kinds: List<Text> = ["{number}?", "W".repeat(41 + at)]
        if at < 2 { kinds.push(["ing", "in"][at]) }
        part = kinds[rng.below(kinds.size)]
        refused.push(part)
        list += part
      } else if rng.below(2) == 0 and unused.pop() is some(label) {
        counted.push(label)
        list += label.lower_ascii()
      } else {
        counted.push("Quiz {number} (not on the list)")
        list += "Quiz {number}"
      }

      if at < 2 { list += [",", ", ", "; "][rng.below(3)] }
    }

    if is_pasted {
      paste_activity(tab, list)
      finish_entry(tab, exit)
    } else {
      type_activity(tab, list, exit: exit)
    }

    expect first_activities(tab) == counted
    expect notes(tab).map(it => Text(it.cut_text(" isn't counted.").0))
      == refused.map(it => "“{it}”")
  }
}

test "a list's notes outlast whatever else she does before she enters another activity" {
  set_time_limit(2m)
  tab = open_tab("/")
  type_activity(tab, "42, Golf, 43")
  match each("remove", "correct", "other stop", "reorder", "come back", "undo") {
    "remove" => tab.click("Remove: Skiing")
    "correct" => tab.click(css(".chip", showing: "Golf"))
    "other stop" => enter(tab, "Activities at stop 2", "Cycling")
    "reorder" => move_up_by_keyboard(tab, "Indonesia")
    "come back" => for target in [css("h1"), "Activities at stop 1"] { tab.click(target) }
    else => for button in ["Undo", "Redo"] { tab.click(button) }
  }

  tab.click(css("h1"))
  expect notes(tab).map(it => Text(it.cut(' ').0)) == ["“42”", "“43”"]
  expect tab.count(css(".chip"), showing: "Golf") == 1
}

test "a note belongs to its own stop, and goes with it" {
  tab = open_tab("/")
  type_activity(tab, "42", exit: :enter)
  expect tab.count(css(".stops li:first-of-type .uncounted")) == 1 and notes(tab).size == 1
  for button in ["Start blank", "Load the example"] { tab.click(button) }
  expect first_activities(tab) == ["Skiing"] and notes(tab).is_empty()
}

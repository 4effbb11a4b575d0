import random
import test_tabs { BrowserTab, css, open_tab, role }
import ../helpers {
  dropped_card, enter, move_up_by_keyboard, open_example, open_week_in, shortlisted,
}

with test_tabs

test "a night less lets the card's 15 days cover the trip, and lowers the prices" {
  tab = open_example()
  enter(tab, "Nights at stop 2", "7")
  expect tab.texts(css(".funnel b"))[1] == "9"
  expect tab.texts(css("#shortlist .price"))[0] == "$72.75"
}

test "a new stop or a new activity can drop a policy" {
  tab = open_example()
  tab.click("Add a stop")
  expect tab.is_focused("Country for stop 3")
  tab.type("Country for stop 3", "Nepal")
  expect shortlisted(tab)
    == ["Magpie Gadget", "Kestrel Adventure", "Tern Pole to Pole", "Condor Complete"]

  tab.type("Activities at stop 3", "para")
  tab.click(role(:option, "Paragliding"))
  expect shortlisted(tab) == ["Kestrel Adventure", "Condor Complete"]

  tab.reload()
  expect shortlisted(tab) == ["Kestrel Adventure", "Condor Complete"]
  tab.click("Remove stop 3")
  expect shortlisted(tab).size == 5
}

test "stops can be put in another order" {
  tab = open_example()
  tab.drag(css(".stops li:first-of-type > button"), css(".stops li:last-of-type > button"))
  expect tab.value("Country for stop 1") == "indonesia"
  expect tab.texts(css(".when")) == ["Mar 19 – Mar 27", "Mar 27 – Apr 3"]
}

test "a trip with no stops asks for one" {
  tab = open_example()
  tab.click("Remove stop 1")
  tab.click("Remove stop 1")
  expect tab.is_visible("Add a stop to your trip, and you'll see which policies cover it.")
  expect shortlisted(tab).is_empty()
}

test "giving up the risky activities brings a policy back" {
  tab = open_example()
  tab.click(css(".stops li:first-of-type .chip-remove"))
  expect tab.texts(css("#dropped h3")).has("Dove City Break")
  tab.click(css(".chip:first-of-type .chip-remove"))
  expect not tab.texts(css("#dropped h3")).has("Dove City Break")
}

test "an activity that she types and then leaves is counted" {
  tab = open_example()
  tab.type("Activities at stop 1", "Paragliding")
  tab.focus("Add a stop")
  expect shortlisted(tab) == ["Kestrel Adventure", "Condor Complete"]
}

test "an activity is offered even with the space that a phone's keyboard adds" {
  tab = open_example()
  tab.type("Activities at stop 1", "rafting ")
  expect tab.texts(css("[role=option]")) == ["Rafting"]
}

type Exit = enter | tab_key | click_outside | other_part

// A click opens the list with its first activity highlighted, which Enter could then pick. A paste
// alone leaves it closed, so a test of what Enter adds has to start with this.
fn open_list(tab: BrowserTab) { tab.click("Activities at stop 1") }

// With no `exit`, she stays in the field.
fn type_activity(tab: BrowserTab, text: Str, exit: Exit? = none) {
  tab.type("Activities at stop 1", text)
  if exit is some(way) { finish_entry(tab, way) }
}

fn paste_activity(tab: BrowserTab, text: Str) { tab.paste("Activities at stop 1", text) }

fn finish_entry(tab: BrowserTab, exit: Exit) {
  match exit {
    :enter => tab.press("enter")
    :tab_key => tab.press("tab")
    :click_outside => tab.click(css("h1"))
    :other_part => for part in ["Mishaps", "Trip"] { tab.click(part) }
  }
}

fn first_activities(tab: BrowserTab) -> List<Text> {
  tab.texts(css(".stops li:first-of-type .chip")).map(it => it.replace(" ×", ""))
}

test "every activity is counted, however she spells it and leaves the field" {
  set_time_limit(5m)
  exit = each(Exit.enter, :tab_key, :click_outside, :other_part)
  tab = open_tab("/")
  tab.click("Start blank")
  tab.click("Add a stop")
  for i, activity in activities.listed {
    label = activity.label()
    spellings: List<Text> = [
      label,
      "{label.lower_ascii()} ",
      " {label.upper_ascii()}.",
      if label.has('-') { label.replace("-", " ") } else { label.replace(" ", "-") },
    ]

    type_activity(tab, spellings[(i + Int(exit)) % spellings.size], exit: exit)
    expect first_activities(tab) == activities.listed[..i + 1].map(it => Text(it.label()))
  }
}

test "words that are refused get a note, and don't stay in the field as if they were counted" {
  set_time_limit(2m)
  exit = each(Exit.enter, :tab_key, :click_outside)
  tab = open_example()
  for (text, advice) in [
    ("ing", "Pick an activity from the list."),
    ("?", "An activity needs at least one letter."),
    ("42", "An activity needs at least one letter."),
    ("W".repeat(41), "An activity can have up to 40 characters."),
  ] {
    // Where the list offers several, Enter picks the one that's highlighted.
    if text == "ing" and exit == :enter { continue }
    type_activity(tab, text, exit: exit)
    expect first_activities(tab) == ["Skiing"] and tab.value("Activities at stop 1") == ""
    expect tab.is_visible("“{text}” isn't counted. {advice}")
  }

  type_activity(tab, "ski", exit: exit)
  expect first_activities(tab) == ["Skiing"] and tab.count(css(".uncounted")) == 0
}

fn notes(tab: BrowserTab) -> List<Text> { tab.texts(css(".uncounted")) }

const cliffs = "Paragliding off the cliffs above Lake Biwa"

test "a refused part of a list keeps its note, until she comes back and adds another activity" {
  set_time_limit(2m)
  tab = open_tab("/")
  list = each("{cliffs}, hiking", "hiking, {cliffs}")
  if each(false, true) { paste_activity(tab, list) } else { type_activity(tab, list) }

  tab.press(each("tab", "enter"))
  expect first_activities(tab) == ["Skiing", "Hiking"]
  expect notes(tab) == ["“{cliffs}” isn't counted. An activity can have up to 40 characters."]

  type_activity(tab, "Paragliding", exit: :enter)
  expect notes(tab).is_empty()
  expect tab.has_text(css(".answer"), "Kestrel Adventure is the cheapest you could bear, at $118.")
}

test "two refused parts of a list get a note each" {
  tab = open_tab("/")
  type_activity(tab, "ing; 42, Golf", exit: :tab_key)
  expect first_activities(tab) == ["Skiing", "Golf (not on the list)"]
  expect notes(tab) == [
    "“ing” isn't counted. Pick an activity from the list.",
    "“42” isn't counted. An activity needs at least one letter.",
  ]
}

// Each list has three parts, and the lists go through every choice of which ones are refused.
test "every part of a list is counted or has its own note, however she enters it and goes on" {
  set_time_limit(5m)
  (is_pasted, exit) = (each(false, true), each(Exit.all))
  var rng = random.new(Int(exit)), counted: List<Text> = ["Skiing"]
  var unused = activities.listed.filter(it => it != :skiing).map(it => Text(it.label()))
  tab = open_tab("/")
  for pattern in reverse 0..8 {
    var list = "", refused = List<Text>()
    for at in 0..3 {
      number = 3 * pattern + at
      if (pattern >> at) & 1 == 1 {
        // Enter would pick from the list for words that fit several, so those don't come last.
        var kinds: List<Text> = ["{number}?", "W".repeat(41 + at)]
        if at < 2 { kinds.push(["ing", "in"][at]) }
        part = kinds[rng.below(kinds.size)]
        refused.push(part)
        list += part
      } else if rng.below(2) == 0 and unused.pop() is some(label) {
        counted.push(label)
        list += label.lower_ascii()
      } else {
        counted.push("Quiz {number} (not on the list)")
        list += "Quiz {number}"
      }

      if at < 2 { list += [",", ", ", "; "][rng.below(3)] }
    }

    if is_pasted {
      paste_activity(tab, list)
      finish_entry(tab, exit)
    } else {
      type_activity(tab, list, exit: exit)
    }

    expect first_activities(tab) == counted
    expect notes(tab).map(it => Text(it.cut_text(" isn't counted.").0))
      == refused.map(it => "“{it}”")
  }
}

test "a list's notes outlast whatever else she does before she enters another activity" {
  set_time_limit(2m)
  tab = open_tab("/")
  type_activity(tab, "42, Golf, 43")
  match each("remove", "correct", "other stop", "reorder", "come back", "undo") {
    "remove" => tab.click("Remove: Skiing")
    "correct" => tab.click(css(".chip", showing: "Golf"))
    "other stop" => enter(tab, "Activities at stop 2", "Cycling")
    "reorder" => move_up_by_keyboard(tab, "Indonesia")
    "come back" => for target in [css("h1"), "Activities at stop 1"] { tab.click(target) }
    else => for button in ["Undo", "Redo"] { tab.click(button) }
  }

  tab.click(css("h1"))
  expect notes(tab).map(it => Text(it.cut(' ').0)) == ["“42”", "“43”"]
  expect tab.count(css(".chip"), showing: "Golf") == 1
}

test "a note belongs to its own stop, and goes with it" {
  tab = open_tab("/")
  type_activity(tab, "42", exit: :enter)
  expect tab.count(css(".stops li:first-of-type .uncounted")) == 1 and notes(tab).size == 1
  for button in ["Start blank", "Load the example"] { tab.click(button) }
  expect first_activities(tab) == ["Skiing"] and notes(tab).is_empty()
}

test "an activity of her own is marked, added once and undone like any other" {
  set_time_limit(2m)
  exit = each(Exit.enter, :tab_key, :click_outside)
  tab = open_example()
  for text in ["skydiving", " SKYDIVING ", "?"] { type_activity(tab, text, exit: exit) }
  expect tab.count(css(".uncounted")) == 1
  type_activity(tab, "rafting ", exit: exit)
  expect first_activities(tab) == ["Skiing", "skydiving (not on the list)", "Rafting"]
  for _ in 0..2 { tab.click("Undo") }
  expect first_activities(tab) == ["Skiing"]
}

test "she can correct an activity of her own, and it stays if the correction is refused" {
  tab = open_example()
  type_activity(tab, "skydivng", exit: :enter)
  for (text, left) in [("skydiving", "skydiving"), ("Skydiving", "Skydiving"), ("?", "Skydiving")] {
    tab.press("backspace")
    type_activity(tab, text, exit: :enter)
    expect first_activities(tab) == ["Skiing", "{left} (not on the list)"]
  }
}

test "a period or a hyphen isn't taken for the first activity on the list" {
  tab = open_example()
  type_activity(tab, each(".", "-"), exit: :enter)
  expect first_activities(tab) == ["Skiing"] and tab.count(css(".uncounted")) == 1
}

fn highlighted(tab: BrowserTab) -> Text? {
  tab.texts(css("[role=option][aria-selected=true]")).first()
}

fn is_named(tab: BrowserTab, policy: Str, price: Str) -> Bool {
  tab.has_text(css(".answer"), "{policy} is the cheapest you could bear, at {price}.")
}

test "Enter after a pasted list adds nothing more, and makes no step for Undo" {
  tab = open_week_in("Japan")
  open_list(tab)
  paste_activity(tab, "hiking, cycling")
  tab.press("enter")
  expect first_activities(tab) == ["Hiking", "Cycling"]
  expect tab.texts(css(".answer")) == [
    "Dove City Break is the cheapest you could bear, at $24. Your worst mishap would leave you $2,100 out of pocket.",
  ]

  tab.click("Undo")
  expect first_activities(tab).is_empty()
}

test "Enter after a last comma or semicolon only ends the list, however often it's pressed" {
  set_time_limit(2m)
  tab = open_week_in("Japan")
  open_list(tab)
  type_activity(tab, each("hiking, cycling,", "hiking, cycling, ", "hiking; cycling;"))
  for _ in 0..2 {
    tab.press("enter")
    expect first_activities(tab) == ["Hiking", "Cycling"]
      and is_named(tab, "Dove City Break", "$24")
    expect tab.is_focused("Activities at stop 1") and tab.value("Activities at stop 1") == ""
    expect tab.count(css("[role=option]")) == 0
  }
}

test "Enter after an activity of her own and a comma adds no listed one" {
  tab = open_week_in("Japan")
  open_list(tab)
  type_activity(tab, "Golf,")
  tab.press("enter")
  expect first_activities(tab) == ["Golf (not on the list)"]
  expect is_named(tab, "Kestrel Adventure", "$78")
}

test "Enter after a pasted list keeps its note" {
  tab = open_tab("/")
  open_list(tab)
  paste_activity(tab, "{cliffs}, hiking")
  tab.press("enter")
  expect first_activities(tab) == ["Skiing", "Hiking"]
  expect notes(tab) == ["“{cliffs}” isn't counted. An activity can have up to 40 characters."]
}

test "Enter after a refused activity ends the list, so the next activity clears its note" {
  set_time_limit(2m)
  tab = open_week_in("Japan")
  open_list(tab)
  type_activity(tab, each("42,", "42, "))
  tab.press("enter")
  expect first_activities(tab).is_empty()
  expect notes(tab) == ["“42” isn't counted. An activity needs at least one letter."]

  open_list(tab)
  type_activity(tab, "Rafting")
  tab.press("enter")
  expect first_activities(tab) == ["Rafting"] and notes(tab).is_empty()
  expect is_named(tab, "Heron Classic", "$50")
}

test "Enter picks the highlighted activity for part of a name at the end of a list" {
  tab = open_week_in("Japan")
  open_list(tab)
  type_activity(tab, "hiking, surf")
  tab.press("enter")
  expect first_activities(tab) == ["Hiking", "Surfing"] and is_named(tab, "Heron Classic", "$50")
}

test "after a comma, she can still pick by the arrows or by a click" {
  set_time_limit(2m)
  tab = open_week_in("Japan")
  open_list(tab)
  type_activity(tab, "hiking, cycling,")
  if each(true, false) {
    tab.press("down")
    expect highlighted(tab) == "Rafting"
    tab.press("enter")
  } else {
    tab.click(role(:option, "Rafting"))
  }

  expect first_activities(tab) == ["Hiking", "Cycling", "Rafting"]
}

test "Enter picks the highlighted activity from a list that she has just opened" {
  tab = open_week_in("Japan")
  open_list(tab)
  expect highlighted(tab) == "Hiking"
  tab.press("enter")
  expect first_activities(tab) == ["Hiking"]
}

test "Enter on an activity of her own that she has erased puts no other in its place" {
  tab = open_week_in("Japan")
  type_activity(tab, "Golf", exit: :tab_key)
  tab.click(css(".chip", showing: "Golf"))
  expect tab.value("Activities at stop 1") == "Golf"
  tab.press("end")
  for _ in 0..4 { tab.press("backspace") }
  tab.press("enter")
  expect first_activities(tab).is_empty()
}

type Move = enter_part | type_space | type_and_erase | arrow | click_field | click_option | reopen

// A plain model of one stop's field, written from README.md's rule for Enter.
data FieldModel {
  counted: List<Text> = [],
  before_each_step: List<List<Text>> = [],  // What each Undo should bring back.
  refused: List<Text> = [],                 // The parts of her latest list that need a note.
  wants_highlighted: Bool = true,
}

fn FieldModel.count(edit self, activity: Str) {
  @wants_highlighted = false
  if @counted.has(activity) { return }
  @before_each_step.push(copy @counted)
  @counted.push(activity)
}

// Enters a listed activity, one of her own, one that the stop has already or one that's refused.
fn enter_part(tab: BrowserTab, edit model: FieldModel, edit rng: random.Rng, number: Int) {
  listed = activities.listed[rng.below(activities.listed.size)].label()
  again = model.counted.last() else listed
  kinds: List<Text> = [listed, "Quiz {number} (not on the list)", again, "{number}"]
  kind = rng.below(kinds.size)
  part = kinds[kind].replace(" (not on the list)", "")
  if rng.below(2) == 0 {
    paste_activity(tab, part + [",", "; ", "\n", "\t"][rng.below(4)])
  } else {
    type_activity(tab, part + [",", ";"][rng.below(2)])
  }

  if kind == 3 {
    model.refused.push(part)
    model.wants_highlighted = false
  } else {
    model.count(kinds[kind])
  }
}

fn make_move(
  tab: BrowserTab,
  move: Move,
  edit model: FieldModel,
  edit rng: random.Rng,
  number: Int,
) {
  match move {
    :enter_part => enter_part(tab, edit model, edit rng, number)
    :type_space => tab.press("space")
    :type_and_erase => for key in ["s", "backspace"] { tab.press(key) }
    :arrow => {
      tab.press(["down", "up"][rng.below(2)])
      model.wants_highlighted = true
    }
    :click_field => {
      if highlighted(tab) is none { model.wants_highlighted = true }
      open_list(tab)
    }
    :click_option => if tab.texts(css("[role=option]")).last() is some(label) {
      tab.click(role(:option, label))
      model.count(label)
    }
    :reopen => {
      is_leaving = rng.below(2) == 0
      if is_leaving { model.refused.clear() }
      tab.press(if is_leaving { "tab" } else { "escape" })
      open_list(tab)
      model.wants_highlighted = true
    }
  }
}

// Each session has too few moves to use up the ten listed activities.
test "a stop has just what she typed, pasted or picked, whatever comes before an Enter" {
  set_time_limit(5m)
  var rng = random.new(each(0..4))
  moves: List<Move> = Move.all.map(it => it) + [:enter_part, :enter_part, :enter_part]
  tab = open_week_in("Japan")
  for _ in 0..6 {
    var model = FieldModel {}
    open_list(tab)
    for number in 0..8 {
      make_move(tab, moves[rng.below(moves.size)], edit model, edit rng, number)
      expect first_activities(tab) == model.counted
      for part in model.refused {
        expect tab.has_text(css(".activities"), "“{part}” isn't counted")
      }

      for _ in 0..[0, 0, 1, 2][rng.below(4)] {
        (offered, notes_before) = (highlighted(tab), notes(tab))
        tab.press("enter")
        if model.wants_highlighted and offered is some(label) {
          model.count(label)
        } else {
          expect notes(tab) == notes_before
        }

        model.refused.clear()
        expect first_activities(tab) == model.counted
      }
    }

    for earlier in reverse model.before_each_step {
      tab.click("Undo")
      expect first_activities(tab) == earlier
    }
  }
}

test "skydiving rules out the policies that don't cover it, until she removes it" {
  tab = open_example()
  type_activity(tab, "skydiving", exit: :tab_key)
  for is_reloaded in [false, true] {
    if is_reloaded { tab.reload() }
    expect tab.texts(css(".answer")) == [
      "Kestrel Adventure is the cheapest you could bear, at $118. Your worst mishap would leave you $1,450 out of pocket.",
    ]
    expect tab.texts(css(".funnel b")) == ["12", "2", "2"]
    expect shortlisted(tab) == ["Kestrel Adventure", "Condor Complete"]
    expect dropped_card(tab, "Heron Classic")
      == ["Misses 8 of 16 days", "skydiving isn't covered", "Mar 19 – Mar 26"]
    expect dropped_card(tab, "Goldfinch Card")[0] == "Misses 9 of 16 days"
    expect dropped_card(tab, "Ptarmigan Winter")[0] == "Misses 11 of 16 days"
  }

  tab.click("Remove: skydiving")
  expect tab.texts(css(".funnel b")) == ["12", "8", "5"]
  expect (shortlisted(tab)[0], tab.texts(css("#shortlist .price"))[0]) == ("Heron Classic", "$76")
}

const keys: List<Text> = ["a", "S", "ski", "diving", "é", "ж", "滑", "4", " ", "-", ".", "'", "<"]

// No listed activity has a z, so these words fit none. They're drawn in a loop, since a new tab for
// each would take minutes.
test "whatever else she says she'll do, only the policies for any activity are offered" {
  set_time_limit(5m)
  exit = each(Exit.all)
  var rng = random.new(Int(exit))
  tab = open_example()
  for size in 1..=6 {
    var parts = List.filled_by(size, i => if i == 0 { "z" } else { keys[rng.below(keys.size)] })
    rng.shuffle(edit parts)
    type_activity(tab, parts.join(""), exit: exit)
    tab.reload()
    expect tab.texts(css(".chart .name b")) == ["Kestrel Adventure", "Condor Complete"]

    shown = parts.join("").words().list().join(" ")
    expect dropped_card(tab, "Heron Classic")[1..] == ["{shown} isn't covered", "Mar 19 – Mar 26"]
    tab.click("Remove: {shown}")
  }
}

// When Enter picks the highlighted activity, and when it only ends her list.
import random
import test_tabs { BrowserTab, css, open_tab, role }
import ../helpers { open_week_in }
import ../rules/activities
import ./activity_helpers {
  cliffs, first_activities, notes, open_list, paste_activity, type_activity,
}

with test_tabs

fn highlighted(tab: BrowserTab) -> Text? {
  tab.texts(css("[role=option][aria-selected=true]")).first()
}

fn is_named(tab: BrowserTab, policy: Str, price: Str) -> Bool {
  tab.has_text(css(".answer"), "{policy} is the cheapest you could bear, at {price}.")
}

test "Enter after a pasted list adds nothing more, and makes no step for Undo" {
  tab = open_week_in("Japan")
  open_list(tab)
  paste_activity(tab, "hiking, cycling")
  tab.press("enter")
  expect first_activities(tab) == ["Hiking", "Cycling"]
  expect tab.texts(css(".answer")) == [
    "Dove City Break is the cheapest you could bear, at $24. Your worst mishap would leave you $2,100 out of pocket.",
  ]

  tab.click("Undo")
  expect first_activities(tab).is_empty()
}

test "Enter after a last comma or semicolon only ends the list, however often it's pressed" {
  set_time_limit(2m)
  tab = open_week_in("Japan")
  open_list(tab)
  type_activity(tab, each("hiking, cycling,", "hiking, cycling, ", "hiking; cycling;"))
  for _ in 0..2 {
    tab.press("enter")
    expect first_activities(tab) == ["Hiking", "Cycling"]
      and is_named(tab, "Dove City Break", "$24")
    expect tab.is_focused("Activities at stop 1") and tab.value("Activities at stop 1") == ""
    expect tab.count(css("[role=option]")) == 0
  }
}

test "Enter after an activity of her own and a comma adds no listed one" {
  tab = open_week_in("Japan")
  open_list(tab)
  type_activity(tab, "Golf,")
  tab.press("enter")
  expect first_activities(tab) == ["Golf (not on the list)"]
  expect is_named(tab, "Kestrel Adventure", "$78")
}

test "Enter after a pasted list keeps its note" {
  tab = open_tab("/")
  open_list(tab)
  paste_activity(tab, "{cliffs}, hiking")
  tab.press("enter")
  expect first_activities(tab) == ["Skiing", "Hiking"]
  expect notes(tab) == ["“{cliffs}” isn't counted. An activity can have up to 40 characters."]
}

test "Enter after a refused activity ends the list, so the next activity clears its note" {
  set_time_limit(2m)
  tab = open_week_in("Japan")
  open_list(tab)
  type_activity(tab, each("42,", "42, "))
  tab.press("enter")
  expect first_activities(tab).is_empty()
  expect notes(tab) == ["“42” isn't counted. An activity needs at least one letter."]

  open_list(tab)
  type_activity(tab, "Rafting")
  tab.press("enter")
  expect first_activities(tab) == ["Rafting"] and notes(tab).is_empty()
  expect is_named(tab, "Heron Classic", "$50")
}

test "Enter picks the highlighted activity for part of a name at the end of a list" {
  tab = open_week_in("Japan")
  open_list(tab)
  type_activity(tab, "hiking, surf")
  tab.press("enter")
  expect first_activities(tab) == ["Hiking", "Surfing"] and is_named(tab, "Heron Classic", "$50")
}

test "after a comma, she can still pick by the arrows or by a click" {
  set_time_limit(2m)
  tab = open_week_in("Japan")
  open_list(tab)
  type_activity(tab, "hiking, cycling,")
  if each(true, false) {
    tab.press("down")
    expect highlighted(tab) == "Rafting"
    tab.press("enter")
  } else {
    tab.click(role(:option, "Rafting"))
  }

  expect first_activities(tab) == ["Hiking", "Cycling", "Rafting"]
}

test "after a comma, Page Down moves through the list, and Shift+Down doesn't" {
  set_time_limit(2m)
  (key, counted, policy, price): (Str, List<Text>, Str, Str) = each(
    ("pagedown", ["Hiking", "Paragliding"], "Kestrel Adventure", "$78"),
    ("shift+down", ["Hiking"], "Dove City Break", "$24"),
  )

  tab = open_week_in("Japan")
  open_list(tab)
  type_activity(tab, "hiking,")
  for pressed in [key, "enter"] { tab.press(pressed) }
  expect first_activities(tab) == counted and is_named(tab, policy, price)
}

test "Enter after a lone comma adds no activity and no note" {
  tab = open_week_in("Japan")
  open_list(tab)
  type_activity(tab, ",", exit: :enter)
  expect first_activities(tab).is_empty() and notes(tab).is_empty()
}

test "Enter picks the highlighted activity from a list that she has just opened" {
  tab = open_week_in("Japan")
  open_list(tab)
  expect highlighted(tab) == "Hiking"
  tab.press("enter")
  expect first_activities(tab) == ["Hiking"]
}

test "Enter on an activity of her own that she has erased puts no other in its place" {
  tab = open_week_in("Japan")
  type_activity(tab, "Golf", exit: :tab_key)
  tab.click(css(".chip", showing: "Golf"))
  expect tab.value("Activities at stop 1") == "Golf"
  tab.press("end")
  for _ in 0..4 { tab.press("backspace") }
  tab.press("enter")
  expect first_activities(tab).is_empty()
}

// ## Drawn sessions

type Move = enter_part | type_space | type_and_erase | arrow | click_field | click_option | reopen

// A plain model of one stop's field, written from README.md's rule for Enter.
data FieldModel {
  counted: List<Text> = [],
  before_each_step: List<List<Text>> = [],  // What each Undo should bring back.
  refused: List<Text> = [],                 // The parts of her latest list that need a note.
  wants_highlighted: Bool = true,
}

fn FieldModel.count(edit self, activity: Str) {
  @wants_highlighted = false
  if @counted.has(activity) { return }
  @before_each_step.push(copy @counted)
  @counted.push(activity)
}

// Enters a listed activity, one of her own, one that the stop has already or one that's refused.
fn enter_part(tab: BrowserTab, edit model: FieldModel, edit rng: random.Rng, number: Int) {
  listed = activities.listed[rng.below(activities.listed.size)].label()
  again = model.counted.last() else listed
  kinds: List<Text> = [listed, "Quiz {number} (not on the list)", again, "{number}"]
  kind = rng.below(kinds.size)
  part = kinds[kind].replace(" (not on the list)", "")
  if rng.below(2) == 0 {
    paste_activity(tab, part + [",", "; ", "\n", "\t"][rng.below(4)])
  } else {
    type_activity(tab, part + [",", ";"][rng.below(2)])
  }

  if kind == 3 {
    model.refused.push(part)
    model.wants_highlighted = false
  } else {
    model.count(kinds[kind])
  }
}

fn make_move(
  tab: BrowserTab,
  move: Move,
  edit model: FieldModel,
  edit rng: random.Rng,
  number: Int,
) {
  match move {
    :enter_part => enter_part(tab, edit model, edit rng, number)
    :type_space => tab.press("space")
    :type_and_erase => for key in ["s", "backspace"] { tab.press(key) }
    :arrow => {
      tab.press(["down", "up"][rng.below(2)])
      model.wants_highlighted = true
    }
    :click_field => {
      if highlighted(tab) is none { model.wants_highlighted = true }
      open_list(tab)
    }
    :click_option => if tab.texts(css("[role=option]")).last() is some(label) {
      tab.click(role(:option, label))
      model.count(label)
    }
    :reopen => {
      is_leaving = rng.below(2) == 0
      if is_leaving { model.refused.clear() }
      tab.press(if is_leaving { "tab" } else { "escape" })
      open_list(tab)
      model.wants_highlighted = true
    }
  }
}

// Each session has too few moves to use up the ten listed activities.
test "a stop has just what she typed, pasted or picked, whatever comes before an Enter" {
  set_time_limit(5m)
  var rng = random.new(each(0..4))
  moves: List<Move> = Move.all.map(it => it) + [:enter_part, :enter_part, :enter_part]
  tab = open_week_in("Japan")
  for _ in 0..6 {
    var model = FieldModel {}
    open_list(tab)
    for number in 0..8 {
      make_move(tab, moves[rng.below(moves.size)], edit model, edit rng, number)
      expect first_activities(tab) == model.counted
      for part in model.refused {
        expect tab.has_text(css(".activities"), "“{part}” isn't counted")
      }

      for _ in 0..[0, 0, 1, 2][rng.below(4)] {
        (offered, notes_before) = (highlighted(tab), notes(tab))
        tab.press("enter")
        if model.wants_highlighted and offered is some(label) {
          model.count(label)
        } else {
          expect notes(tab) == notes_before
        }

        model.refused.clear()
        expect first_activities(tab) == model.counted
      }
    }

    for earlier in reverse model.before_each_step {
      tab.click("Undo")
      expect first_activities(tab) == earlier
    }
  }
}

import clock { FakeClock }
import json
import test_tabs { BrowserTab, css, open_tab, role, wait }
import ./helpers {
  a_moment, add_belonging, add_idea, enter, entry, open_example, set_how_many, shortlisted, tick,
  ticked, while_asleep,
}

with test_tabs

test "Undo puts a belonging back into its mishaps, and Redo takes it out again" {
  tab = open_tab("/")
  expect tab.is_disabled("Undo") and tab.is_visible("Example")
  tab.click("Belongings")
  tab.click("Remove Laptop")
  expect not tab.is_visible("Example")
  tab.click("Undo")
  expect tab.texts(css("#shortlist .loss"))[1] == "$1,776"
  expect tab.is_disabled("Undo")
  tab.click("Redo")
  tab.reload()
  expect tab.texts(css("#shortlist .loss"))[1] == "$376"
}

test "Undo brings the fields back too" {
  tab = open_example()
  enter(tab, "Leave home", "2031-07-01")
  enter(tab, "Nights at stop 1", "2")
  tab.click("Undo")
  tab.click("Undo")
  expect (tab.value("Leave home"), tab.value("Nights at stop 1")) == ("2031-03-19", "7")
}

test "two tabs keep each other's changes" {
  first = open_example()
  second = open_tab("/")
  first.click("Belongings")
  first.click("Add a belonging")
  first.type("Name", "Hat")
  first.type("Cost to replace, in dollars", "20")

  second.click("Belongings")
  second.click("Add a belonging")
  second.type("Name", "Scarf")
  second.type("Cost to replace, in dollars", "30")
  first.click("Save")
  second.click("Save")

  expect first.texts(css(".entries b"))[8..] == ["Hat", "Scarf"]
  expect first.is_disabled("Undo") and not second.is_disabled("Undo")
}

test "replacing her own plan asks first" {
  tab = open_example()
  tab.click("Start blank")
  tab.press("escape")
  expect shortlisted(tab).size == 5
  tab.click("Start blank")
  tab.click("Replace")
  expect tab.is_visible("Where are you going? Add your first stop.")
  tab.click("Load the example")
  expect shortlisted(tab).size == 5
}

test "a plan from nothing" {
  tab = open_tab("/")
  tab.click("Start blank")
  enter(tab, "Leave home", "2031-06-01")
  tab.click("Add a stop")
  tab.click("Mishaps")
  add_idea(tab, "Stranded by a strike")

  // The free card excludes strikes, so she'd lose all $1,270.
  expect tab.texts(css(".answer")) == [
    "Goldfinch Card is the cheapest you could bear, at $0. Your worst mishap would leave you $1,270 out of pocket.",
  ]
}

test "a saved plan that can't be read gives way to the example" {
  tab = open_tab("/")
  tab.store(:unsent, "plan", `{"trip":{"departure":"9999-12-31","stops":[]}}`)
  tab.reload()
  expect tab.is_visible("Example")
}

test "a belonging that another tab removes doesn't leave its place in a mishap to the next one" {
  first = open_example()
  add_belonging(first, "Hat", "20", taking: a_moment)

  second = open_tab("/")
  second.click("Mishaps")
  second.click("Edit Suitcase lost")
  second.click("Hat")
  first.click("Remove Hat")
  second.click("Save")

  add_belonging(first, "Violin", "9000", taking: a_moment)
  expect second.texts(css(".entries small"))[1] == "Laptop, Ski jacket, Dive computer"
}

test "saving a belonging that another tab has removed doesn't erase the one that was added next" {
  first = open_example()
  add_belonging(first, "Hat", "20", taking: a_moment)

  second = open_tab("/")
  second.click("Belongings")
  second.click("Edit Hat")
  first.click("Remove Hat")
  add_belonging(first, "Violin", "9000", taking: a_moment)
  second.click("Save")
  expect first.texts(css(".entries b"))[8..] == ["Violin", "Hat"]
}

test "saving a mishap that another tab has undone doesn't erase the one that was added next" {
  first = open_example()
  first.click("Mishaps")
  add_idea(first, "Grounded by a storm", taking: a_moment)

  second = open_tab("/")
  second.click("Mishaps")
  second.click("Edit Grounded by a storm")
  first.click("Undo")
  add_idea(first, "Stranded by a strike", taking: a_moment)
  second.click("Save")
  expect first.texts(css(".entries b"))[3..] == ["Stranded by a strike", "Grounded by a storm"]
}

test "renaming a belonging doesn't put back the cost that another tab has corrected" {
  first = open_example()
  second = open_tab("/")
  for tab in [first, second] {
    tab.click("Belongings")
    tab.click("Edit Laptop")
  }

  first.type("Cost to replace, in dollars", "5000")
  first.click("Save")
  second.type("Name", "Work laptop")
  second.click("Save")
  expect first.texts(css(".entries .number"))[3] == "$5,000"

  // Her own typing is kept too, and she can choose it.
  second.click("Save")
  expect second.value("Name") == "Work laptop"
  second.click("Replace it when I save")
  second.click("Save")
  expect first.texts(css(".entries li:nth-child(4) :is(b, .number)")) == ["Work laptop", "$1,400"]
  expect second.count(css("dialog")) == 0
}

test "renaming a mishap doesn't drop the belonging that another tab has put in it" {
  first = open_example()
  second = open_tab("/")
  for tab in [first, second] {
    tab.click("Mishaps")
    tab.click("Edit Suitcase lost")
  }

  first.click("Camera")
  first.click("Save")
  second.type("Name", "Bag lost")
  second.click("Save")
  expect first.texts(css(".entries .number"))[1] == "$4,100"

  second.click("Replace it when I save")
  second.click("Save")
  expect first.texts(css(".entries li:nth-child(2) :is(b, .number)")) == ["Bag lost", "$2,300"]
  expect second.count(css("dialog")) == 0
}

test "Undo in a tab that was asleep doesn't erase what was added meanwhile" {
  tab = open_example()
  while_asleep(tab, other => add_belonging(other, "Violin", "9000", taking: a_moment))
  tab.click("Undo")
  tab.click("Belongings")
  expect tab.texts(css(".entries b")).last() == "Violin"
  expect tab.is_disabled("Undo") and tab.is_disabled("Redo")
}

type Control =
  | undo
  | redo
  | departure
  | add_stop
  | country
  | nights
  | remove_stop
  | add_activity
  | remove_activity
  | belongings
  | mishaps
  | tick

// Stop 3 is the one that the other tab removes.
fn use_control(tab: BrowserTab, control: Control) {
  match control {
    :undo => tab.click(role(:button, "Undo"))
    :redo => tab.click(role(:button, "Redo"))
    :departure => enter(tab, "Leave home", "2031-05-19")
    :add_stop => tab.click("Add a stop")
    :country => tab.type("Country for stop 3", "Cuba")
    :nights => enter(tab, "Nights at stop 3", "1")
    :remove_stop => tab.click("Remove stop 3")
    :add_activity => enter(tab, "Activities at stop 1", "Cycling")
    :remove_activity => tab.click(css(".stops li:first-of-type .chip-remove"))
    :belongings => {
      add_belonging(tab, "Hat", "20", taking: a_moment)
      tab.click("Remove Camera")
    }
    :mishaps => {
      tab.click("Mishaps")
      add_idea(tab, "Stranded by a strike", taking: a_moment)
      tab.click("Remove Ski crash")
    }
    :tick => {
      tab.click("Mishaps")
      tick(tab, ["Suitcase lost", "Ski crash"])
    }
  }
}

test "no control in a tab that was asleep erases what was entered meanwhile" {
  set_time_limit(5m)
  tab = open_example()
  for button in ["Add a stop", "Add a stop", "Undo"] { tab.click(button) }
  while_asleep(tab, other => {
    wait(a_moment)
    other.click("Remove stop 3")
    other.click("Add a stop")
    other.type("Country for stop 3", "Nepal")
    enter(other, "Activities at stop 1", "Paragliding")
    add_belonging(other, "Violin", "9000", taking: a_moment)
    other.click("Mishaps")
    add_idea(other, "Grounded by a storm", taking: a_moment)
    tick(other, ["Daypack snatched", "Suitcase lost"])
  })

  use_control(tab, each(Control.all))
  kept = json.decode<Plan>(tab.stored(:unsent, "plan") else "")
  expect kept.trip.stops.any(it => it.place == :nepal and it.nights == 3)
  expect kept.trip.stops[0].activities.has(:paragliding)
  expect kept.belongings.any(it => it.name == "Violin")
  expect kept.mishaps.any(it => it.title == "Grounded by a storm")
  expect kept.ticked().map(it => it.title)[..2] == ["Daypack snatched", "Suitcase lost"]
}

test "Undo still works while the browser has no room to save" {
  tab = open_example()
  tab.set_storage_full(true)
  for button in ["Add a stop", "Add a stop", "Undo"] { tab.click(button) }
  expect tab.count(css(".stop")) == 3
  expect tab.has_text(role(:alert), "couldn't be saved")
}

test "a reload asks before it throws away a half-filled mishap" {
  tab = open_tab("/")
  tab.click("Mishaps")
  tab.click("Edit Ski crash")
  tab.type("Amount of bill 1", "9000")
  tab.reload()
  expect tab.browser_messages() == ["Leave site?"]
}

test "a reload asks while a belonging's form is open, and not once it has closed" {
  tab = open_tab("/")
  tab.click("Belongings")
  tab.click("Edit Phone")
  tab.type("Name", "Old phone")
  closer: Str? = each(none, "Save", "Cancel")
  if closer is some(button) { tab.click(button) }
  tab.reload()
  expect tab.browser_messages().size == if closer is none { 1 } else { 0 }
}

test "she's told when her saved plan can't be read" {
  tab = open_example()
  expect tab.count(css(".unreadable")) == 0
  newer = (tab.stored(:unsent, "plan") else "").replace("japan", "bhutan")
  tab.store(:unsent, "plan", newer)
  tab.reload()
  expect tab.texts(css(".unreadable")) == [example_notice]

  tab.click("Add a stop")
  expect tab.count(css(".unreadable")) == 0 and tab.stored(:unsent, "plan.unread") == newer
}

// A test can't kill the browser, so this looks at where the plan is kept.
test "the plan is saved where it outlasts a killed browser" {
  tab = open_tab("/")
  tab.click("Add a stop")
  expect tab.stored_keys(:unsent) == ["plan"]
}

const peru_plan = `{"trip":{"departure":"2031-05-01","stops":[{"id":1,"place":"peru","nights":4}]}}`

const example_notice =
  "Your saved plan couldn't be read, so this is the example. Any change here will take its place."

fn countries(tab: BrowserTab) -> List<Text> {
  List.filled_by(tab.count(css(".stop")), i => tab.value("Country for stop {i + 1}"))
}

test "a damaged save gives way to the example, and not to an earlier version's plan" {
  tab = open_tab("/")
  tab.store(:local, "plan", peru_plan)
  tab.reload()
  expect countries(tab) == ["peru"] and tab.value("Nights at stop 1") == "4"
  tab.click("Add a stop")
  tab.store(:unsent, "plan", (tab.stored(:unsent, "plan") else "").first_bytes(40))
  tab.reload()
  expect tab.texts(css(".unreadable")) == [example_notice]
  expect countries(tab) == ["japan", "indonesia"] and tab.is_visible("Example")
  expect tab.has_text(css(".answer"), "Heron Classic is the cheapest you could bear, at $76.")

  tab.click("Add a stop")
  tab.reload()
  expect countries(tab).size == 3 and not countries(tab).has("peru")
  expect tab.count(css(".unreadable")) == 0
}

type Save = missing | whole | cut_short | out_of_range
type Arrival = on_reload | while_open | while_asleep

fn save_text(save: Save, text: Str) -> Text? {
  match save {
    :missing => none
    :whole => text
    :cut_short => text.first_bytes(40)
    :out_of_range => text.replace("2031", "9999")
  }
}

test "whatever the two saves hold, the notice fits the plan, and her next change is to that plan" {
  set_time_limit(5m)
  (older, newer) = (each(Save.missing, :whole, :cut_short), each(Save.all))
  (stops, is_told): (List<Text>, Bool) = match (older, newer) {
    (_, :whole) => (["nepal"], false)
    (:whole, :missing) => (["peru"], false)
    (:missing, :missing) => (["japan", "indonesia"], false)
    else => (["japan", "indonesia"], true)
  }

  tab = open_tab("/")
  tab.store(:local, "plan", save_text(older, peru_plan))
  for arrival in Arrival.all {
    tab.store(:unsent, "plan", none)
    tab.reload()
    text = save_text(newer, peru_plan.replace("peru", "nepal"))
    tab.store(:unsent, "plan", text, is_heard: arrival == :while_open)
    if arrival == :on_reload { tab.reload() }
    if arrival != :while_asleep {
      expect countries(tab) == stops and tab.is_visible("Example") == (stops.size == 2)
      expect tab.texts(css(".unreadable")) == if is_told { [example_notice] } else { [] }
    }

    tab.click("Add a stop")
    expect countries(tab) == stops + [stops[stops.size - 1]] and tab.count(css(".unreadable")) == 0
    tab.click("Undo")
    tab.reload()
    expect countries(tab) == stops
  }
}

test "a tab that's open when the save is damaged keeps her plan, and doesn't call it the example" {
  tab = open_tab("/")
  tab.click("Remove stop 1")
  tab.store(:unsent, "plan", `{"trip":`)
  expect countries(tab) == ["indonesia"]
  expect tab.texts(css(".unreadable")) == [
    "Your saved plan couldn't be read, so this is the one that this tab had open. Any change here will take its place.",
  ]

  tab.click("Add a stop")
  tab.reload()
  expect countries(tab) == ["indonesia", "indonesia"] and tab.count(css(".unreadable")) == 0
}

test "a plan that an earlier version saved is still there, until she changes it" {
  tab = open_tab("/")
  tab.store(:local, "plan", peru_plan)
  tab.reload()
  expect tab.texts(css(".when")) == ["May 1 – May 5"]
  tab.click("Add a stop")
  tab.reload()
  expect tab.texts(css(".when")) == ["May 1 – May 5", "May 5 – May 8"]
}

test "she's told when an earlier version's plan can't be read, until she has a new one" {
  tab = open_tab("/")
  tab.store(:local, "plan", `{"trip":`)
  tab.reload()
  expect tab.count(css(".unreadable")) == 1
  tab.click("Add a stop")
  expect tab.count(css(".unreadable")) == 0
}

test "the page works on a device whose clock has been reset to 1970"
    with Clock = FakeClock { ms: 86_400_000 } {
  tab = open_tab("/")
  expect shortlisted(tab).size == 5
  tab.click("Start blank")
  expect tab.is_visible("Where are you going? Add your first stop.")
}

test "replacing another tab's version doesn't save an age that makes no sense as 0" {
  first = open_example()
  second = open_tab("/")
  for tab in [first, second] {
    tab.click("Belongings")
    tab.click("Edit Laptop")
  }

  first.type("Name", "Work laptop")
  first.click("Save")
  second.click("Save")
  second.type("Age in whole years", "3.5")
  second.click("Replace it when I save")
  second.click("Save")
  expect first.texts(css(".entries small"))[3] == "Electronics, 3 years old"
}

// The page wrote this form of plan before a stop could have activities of her own.
const old_plan = [
  `{"trip":{"departure":"2031-03-19","stops":[`,
  `{"id":1,"place":"japan","nights":7,"activities":["skiing","hiking","cycling","surfing"]},`,
  `{"id":2,"place":"indonesia","nights":8,"activities":["diving","rafting","scooter"]}]},`,
  `"belongings":[{"id":3,"name":"Camera","category":"cameras","cost":1800.00,"age":2}],`,
  `"mishaps":[{"id":4,"title":"Fall","cause":"accident","belonging_ids":[3],`,
  `"bills":[{"category":"dental","cost":1200.00}]}]}`,
].join("")

test "a plan that's already saved opens with the same prices, payouts and shortlist" {
  tab = open_tab("/")
  tab.store(each(test_tabs.TabStorageArea.unsent, :local), "plan", old_plan)
  tab.store(:local, "choices", `{"bearable":1700.00,"has_unticked_all":false}`)
  tab.reload()
  expect tab.count(css(".chip")) == 7 and tab.texts(css(".funnel b")) == ["12", "5", "4"]
  expect shortlisted(tab)
    == ["Heron Classic", "Kestrel Adventure", "Tern Pole to Pole", "Condor Complete"]
  expect tab.texts(css("#shortlist .price")) == ["$76", "$118", "$164", "$237"]
  expect tab.texts(css("#shortlist .paid"))
    == ["pays $1,300", "pays $2,300", "pays $2,250", "pays $2,950"]
  tab.click("Mishaps")
  expect ticked(tab).is_empty()
}

// The example, as the page saved it before she could have several of a thing.
const uncounted_example = [
  `{"trip":{"departure":"2031-03-19","stops":[`,
  `{"id":1,"place":"japan","nights":7,"activities":["skiing"]},`,
  `{"id":2,"place":"indonesia","nights":8,"activities":["diving","hiking"]}]},"belongings":[`,
  `{"id":3,"name":"Camera","category":"cameras","cost":1800.00,"age":2},`,
  `{"id":4,"name":"Zoom lens","category":"cameras","cost":950.00,"age":1},`,
  `{"id":5,"name":"Phone","category":"electronics","cost":900.00,"age":1},`,
  `{"id":6,"name":"Laptop","category":"electronics","cost":1400.00,"age":3},`,
  `{"id":7,"name":"Cash","category":"cash","cost":300.00,"age":0},`,
  `{"id":8,"name":"Passport","category":"documents","cost":165.00,"age":0},`,
  `{"id":9,"name":"Ski jacket","category":"clothing","cost":420.00,"age":2},`,
  `{"id":10,"name":"Dive computer","category":"sports_gear","cost":480.00,"age":4}],"mishaps":[`,
  `{"id":11,"title":"Daypack snatched","cause":"theft","belonging_ids":[3,4,5,7,8],"bills":[]},`,
  `{"id":12,"title":"Suitcase lost","cause":"airline","belonging_ids":[6,9,10],"bills":[]},`,
  `{"id":13,"title":"Ski crash","cause":"accident","belonging_ids":[],"bills":[`,
  `{"category":"hospital","cost":6800.00},{"category":"dental","cost":1200.00},`,
  `{"category":"rescue","cost":4500.00}]}],"ticked_ids":[]}`,
].join("")

test "the example has one of everything, and so does a plan from before there were numbers" {
  tab = open_tab("/")
  if each(false, true) {
    tab.store(:unsent, "plan", uncounted_example)
    tab.reload()
    expect tab.value("Leave home") == "2031-03-19"
  }

  expect shortlisted(tab).size == 5
  expect tab.texts(css("#shortlist tr:first-child :is(.policy b, .price, .worst)"))
    == ["Heron Classic", "$76", "$2,315"]
  for target in ["Belongings", "Edit Camera"] { tab.click(target) }
  expect tab.value("How many") == "1" and not tab.screen().contains("×")
  for target in ["Cancel", "Mishaps", "Edit Daypack snatched"] { tab.click(target) }
  expect tab.count(css(".how-many")) == 0 and not tab.screen().contains("×")
  tab.click("Cancel")

  // Its mishaps have no numbers, so they lose as many as she comes to have.
  set_how_many(tab, "Camera", "2")
  tab.click("Mishaps")
  expect entry(tab, "Daypack snatched")[2] == "$5,915"
}

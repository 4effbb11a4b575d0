// Which save stands, when one is damaged or comes from an earlier version of the page.
import test_tabs { BrowserTab, css, open_tab }
import ./helpers { entry, open_example, set_how_many, shortlisted, ticked }

with test_tabs

// A test can't kill the browser, so this looks at where the plan is kept.
test "the plan is saved where it outlasts a killed browser" {
  tab = open_tab("/")
  tab.click("Add a stop")
  expect tab.stored_keys(:unsent) == ["plan"]
}

const peru_plan = `{"trip":{"departure":"2031-05-01","stops":[{"id":1,"place":"peru","nights":4}]}}`

// ## Damaged saves

const example_notice =
  "Your saved plan couldn't be read, so this is the example. Any change here will take its place."

fn countries(tab: BrowserTab) -> List<Text> {
  List.filled_by(tab.count(css(".stop")), i => tab.value("Country for stop {i + 1}"))
}

test "a saved plan that can't be read gives way to the example" {
  tab = open_tab("/")
  tab.store(:unsent, "plan", `{"trip":{"departure":"9999-12-31","stops":[]}}`)
  tab.reload()
  expect tab.is_visible("Example")
}

test "she's told when her saved plan can't be read" {
  tab = open_example()
  expect tab.count(css(".unreadable")) == 0
  newer = (tab.stored(:unsent, "plan") else "").replace("japan", "bhutan")
  tab.store(:unsent, "plan", newer)
  tab.reload()
  expect tab.texts(css(".unreadable")) == [example_notice]

  tab.click("Add a stop")
  expect tab.count(css(".unreadable")) == 0 and tab.stored(:unsent, "plan.unread") == newer
}

test "a damaged save gives way to the example, and not to an earlier version's plan" {
  tab = open_tab("/")
  tab.store(:local, "plan", peru_plan)
  tab.reload()
  expect countries(tab) == ["peru"] and tab.value("Nights at stop 1") == "4"
  tab.click("Add a stop")
  tab.store(:unsent, "plan", (tab.stored(:unsent, "plan") else "").first_bytes(40))
  tab.reload()
  expect tab.texts(css(".unreadable")) == [example_notice]
  expect countries(tab) == ["japan", "indonesia"] and tab.is_visible("Example")
  expect tab.has_text(css(".answer"), "Heron Classic is the cheapest you could bear, at $76.")

  tab.click("Add a stop")
  tab.reload()
  expect countries(tab).size == 3 and not countries(tab).has("peru")
  expect tab.count(css(".unreadable")) == 0
}

type Save = missing | whole | cut_short | out_of_range
type Arrival = on_reload | while_open | while_asleep

fn save_text(save: Save, text: Str) -> Text? {
  match save {
    :missing => none
    :whole => text
    :cut_short => text.first_bytes(40)
    :out_of_range => text.replace("2031", "9999")
  }
}

test "whatever the two saves hold, the notice fits the plan, and her next change is to that plan" {
  set_time_limit(5m)
  (older, newer) = (each(Save.missing, :whole, :cut_short), each(Save.all))
  (stops, is_told): (List<Text>, Bool) = match (older, newer) {
    (_, :whole) => (["nepal"], false)
    (:whole, :missing) => (["peru"], false)
    (:missing, :missing) => (["japan", "indonesia"], false)
    else => (["japan", "indonesia"], true)
  }

  tab = open_tab("/")
  tab.store(:local, "plan", save_text(older, peru_plan))
  for arrival in Arrival.all {
    tab.store(:unsent, "plan", none)
    tab.reload()
    text = save_text(newer, peru_plan.replace("peru", "nepal"))
    tab.store(:unsent, "plan", text, is_heard: arrival == :while_open)
    if arrival == :on_reload { tab.reload() }
    if arrival != :while_asleep {
      expect countries(tab) == stops and tab.is_visible("Example") == (stops.size == 2)
      expect tab.texts(css(".unreadable")) == if is_told { [example_notice] } else { [] }
    }

    tab.click("Add a stop")
    expect countries(tab) == stops + [stops[stops.size - 1]] and tab.count(css(".unreadable")) == 0
    tab.click("Undo")
    tab.reload()
    expect countries(tab) == stops
  }
}

test "a tab that's open when the save is damaged keeps her plan, and doesn't call it the example" {
  tab = open_tab("/")
  tab.click("Remove stop 1")
  tab.store(:unsent, "plan", `{"trip":`)
  expect countries(tab) == ["indonesia"]
  expect tab.texts(css(".unreadable")) == [
    "Your saved plan couldn't be read, so this is the one that this tab had open. Any change here will take its place.",
  ]

  tab.click("Add a stop")
  tab.reload()
  expect countries(tab) == ["indonesia", "indonesia"] and tab.count(css(".unreadable")) == 0
}

// ## Plans from earlier versions

test "a plan that an earlier version saved is still there, until she changes it" {
  tab = open_tab("/")
  tab.store(:local, "plan", peru_plan)
  tab.reload()
  expect tab.texts(css(".when")) == ["May 1 – May 5"]
  tab.click("Add a stop")
  tab.reload()
  expect tab.texts(css(".when")) == ["May 1 – May 5", "May 5 – May 8"]
}

test "she's told when an earlier version's plan can't be read, until she has a new one" {
  tab = open_tab("/")
  tab.store(:local, "plan", `{"trip":`)
  tab.reload()
  expect tab.count(css(".unreadable")) == 1
  tab.click("Add a stop")
  expect tab.count(css(".unreadable")) == 0
}

// The page wrote this form of plan before a stop could have activities of her own.
const old_plan = [
  `{"trip":{"departure":"2031-03-19","stops":[`,
  `{"id":1,"place":"japan","nights":7,"activities":["skiing","hiking","cycling","surfing"]},`,
  `{"id":2,"place":"indonesia","nights":8,"activities":["diving","rafting","scooter"]}]},`,
  `"belongings":[{"id":3,"name":"Camera","category":"cameras","cost":1800.00,"age":2}],`,
  `"mishaps":[{"id":4,"title":"Fall","cause":"accident","belonging_ids":[3],`,
  `"bills":[{"category":"dental","cost":1200.00}]}]}`,
].join("")

test "a plan that's already saved opens with the same prices, payouts and shortlist" {
  tab = open_tab("/")
  tab.store(each(test_tabs.TabStorageArea.unsent, :local), "plan", old_plan)
  tab.store(:local, "choices", `{"bearable":1700.00,"has_unticked_all":false}`)
  tab.reload()
  expect tab.count(css(".chip")) == 7 and tab.texts(css(".funnel b")) == ["12", "5", "4"]
  expect shortlisted(tab)
    == ["Heron Classic", "Kestrel Adventure", "Tern Pole to Pole", "Condor Complete"]
  expect tab.texts(css("#shortlist .price")) == ["$76", "$118", "$164", "$237"]
  expect tab.texts(css("#shortlist .paid"))
    == ["pays $1,300", "pays $2,300", "pays $2,250", "pays $2,950"]
  tab.click("Mishaps")
  expect ticked(tab).is_empty()
}

// The example, as the page saved it before she could have several of a thing.
const uncounted_example = [
  `{"trip":{"departure":"2031-03-19","stops":[`,
  `{"id":1,"place":"japan","nights":7,"activities":["skiing"]},`,
  `{"id":2,"place":"indonesia","nights":8,"activities":["diving","hiking"]}]},"belongings":[`,
  `{"id":3,"name":"Camera","category":"cameras","cost":1800.00,"age":2},`,
  `{"id":4,"name":"Zoom lens","category":"cameras","cost":950.00,"age":1},`,
  `{"id":5,"name":"Phone","category":"electronics","cost":900.00,"age":1},`,
  `{"id":6,"name":"Laptop","category":"electronics","cost":1400.00,"age":3},`,
  `{"id":7,"name":"Cash","category":"cash","cost":300.00,"age":0},`,
  `{"id":8,"name":"Passport","category":"documents","cost":165.00,"age":0},`,
  `{"id":9,"name":"Ski jacket","category":"clothing","cost":420.00,"age":2},`,
  `{"id":10,"name":"Dive computer","category":"sports_gear","cost":480.00,"age":4}],"mishaps":[`,
  `{"id":11,"title":"Daypack snatched","cause":"theft","belonging_ids":[3,4,5,7,8],"bills":[]},`,
  `{"id":12,"title":"Suitcase lost","cause":"airline","belonging_ids":[6,9,10],"bills":[]},`,
  `{"id":13,"title":"Ski crash","cause":"accident","belonging_ids":[],"bills":[`,
  `{"category":"hospital","cost":6800.00},{"category":"dental","cost":1200.00},`,
  `{"category":"rescue","cost":4500.00}]}],"ticked_ids":[]}`,
].join("")

test "the example has one of everything, and so does a plan from before there were numbers" {
  tab = open_tab("/")
  if each(false, true) {
    tab.store(:unsent, "plan", uncounted_example)
    tab.reload()
    expect tab.value("Leave home") == "2031-03-19"
  }

  expect shortlisted(tab).size == 5
  expect tab.texts(css("#shortlist tr:first-child :is(.policy b, .price, .worst)"))
    == ["Heron Classic", "$76", "$2,315"]
  for target in ["Belongings", "Edit Camera"] { tab.click(target) }
  expect tab.value("How many") == "1" and not tab.screen().contains("×")
  for target in ["Cancel", "Mishaps", "Edit Daypack snatched"] { tab.click(target) }
  expect tab.count(css(".how-many")) == 0 and not tab.screen().contains("×")
  tab.click("Cancel")

  // Its mishaps have no numbers, so they lose as many as she comes to have.
  set_how_many(tab, "Camera", "2")
  tab.click("Mishaps")
  expect entry(tab, "Daypack snatched")[2] == "$5,915"
}

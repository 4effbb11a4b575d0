// The trip's dates: typing a departure, undoing it, and changing it in two tabs.
import random
import test_tabs { BrowserTab, css, open_tab, role }
import ../helpers { a_moment, add_belonging, enter, open_example, set_bearable, while_asleep }

with test_tabs

// Types a date such as "04/19/2027" a key at a time, from the month on, and stays in the field.
fn type_date(tab: BrowserTab, date: Str) {
  if not tab.is_focused("Leave home") { tab.focus("Leave home") }
  for _ in 0..2 { tab.press("left") }
  for digit in date.replace("/", "").chars { tab.press("{digit}") }
}

test "the dates follow from the departure and the nights" {
  tab = open_example()
  expect tab.texts(css(".when")) == ["Mar 19 – Mar 26", "Mar 26 – Apr 3"]
  expect tab.texts(css(".return > *")) == ["Back on", "Apr 3, 2031", "16 days in all"]

  enter(tab, "Leave home", "2031-12-30")
  enter(tab, "Nights at stop 1", "0")
  expect tab.texts(css(".when")) == ["Dec 30", "Dec 30 – Jan 7"]
  expect tab.texts(css(".return > *")) == ["Back on", "Jan 7, 2032", "9 days in all"]
}

test "the first and last days of a trip are never written alike, with or without a leap day" {
  set_time_limit(2m)
  tab = open_example()
  enter(tab, "Leave home", each("2031-03-19", "2032-03-19"))
  enter(tab, "Nights at stop 1", "300")
  for nights in 63..=67 {
    enter(tab, "Nights at stop 2", "{nights}")
    dates = tab.texts(css(".when")).flat_map(span => span.split_text(" – ").map(it => Text(it)))
    expect dates.size == 4 and dates[0] != dates[3]
  }
}

test "nights and dates that make no sense change nothing" {
  tab = open_example()
  enter(tab, "Nights at stop 1", each("-1", "366", "1.5", ""))
  enter(tab, "Leave home", each("0002-03-19", ""))
  tab.focus("Add a stop")
  expect tab.texts(css(".return > *")) == ["Back on", "Apr 3, 2031", "16 days in all"]
  expect (tab.value("Leave home"), tab.value("Nights at stop 1")) == ("2031-03-19", "7")
}

test "typing February 30 doesn't leave her on February 3" {
  tab = open_example()
  tab.focus("Add a stop")
  tab.focus("Leave home")
  for key in ["0", "2", "3", "0", "enter"] { tab.press(key) }
  expect tab.value("Leave home") == "2031-03-19"
}

test "she leaves on the date that she typed, or else on the one that she had" {
  set_time_limit(2m)
  exit_by_enter = each(true, false)
  tab = open_example()
  var expected = "2031-03-19"
  for i, year in [1, 999, 1999, 2000, 1, 2028, 3000, 2999, 9999] {
    date = "{year.zero_pad(4)}-{(i + 1).zero_pad(2)}-{(3 * i + 1).zero_pad(2)}"
    tab.type("Leave home", date)
    if exit_by_enter { tab.press("enter") } else { tab.focus("Add a stop") }
    if 2000 <= year <= 2999 { expected = date }
    expect tab.value("Leave home") == expected
  }

  tab.reload()
  expect tab.value("Leave home") == expected
}

// If the trip went back only as she left the field, the results would move under her click.
test "the trip is back on its old dates while the field still holds a bad one" {
  tab = open_example()
  tab.type("Leave home", "1999-12-31")
  expect tab.value("Leave home") == "1999-12-31"
  expect tab.texts(css(".return b")) == ["Apr 3, 2031"]
}

// ## Undo and Redo

fn open_with_hat_undone() -> BrowserTab {
  tab = open_tab("/")
  add_belonging(tab, "Hat", "20", taking: a_moment)
  for target in ["Undo", "Trip"] { tab.click(target) }
  tab
}

test "a date that's refused or just typed again leaves Undo and Redo as they were" {
  set_time_limit(2m)
  tab = open_with_hat_undone()
  type_date(tab, each("04/31/2027", "02/29/2027", "01/01/1999", "03/19/2027"))
  tab.click(css("h1"))
  expect tab.value("Leave home") == "2027-03-19"
  expect tab.is_disabled("Undo") and not tab.is_disabled("Redo")
  for target in ["Redo", "Belongings"] { tab.click(target) }
  expect tab.texts(css(".entries b")).last() == "Hat"
}

test "a new date is one step, however many keys it takes" {
  set_time_limit(2m)
  tab = open_with_hat_undone()
  type_date(tab, "04/30/2027")
  tab.click(css("h1"))
  expect tab.value("Leave home") == "2027-04-30" and tab.is_disabled("Redo")
  tab.click("Undo")
  expect tab.value("Leave home") == "2027-03-19" and tab.is_disabled("Undo")
}

test "going straight to another part of her plan ends a date's step" {
  set_time_limit(2m)
  tab = open_tab("/")
  enter(tab, "Nights at stop 1", "6")
  type_date(tab, "04/19/2027")
  for part in ["Belongings", "Trip"] { tab.click(part) }
  type_date(tab, "05/19/2027")
  tab.press("enter")
  for departure in ["2027-04-19", "2027-03-19"] {
    tab.click("Undo")
    expect (tab.value("Leave home"), tab.value("Nights at stop 1")) == (departure, "6")
  }
}

// A tap on some phones presses a button without taking the focus from the field.
test "any other change ends a date's step, even if she hasn't left the field" {
  tab = open_tab("/")
  tab.type("Leave home", "2027-04-19")
  tab.fire_event("Remove stop 2", "click")
  tab.type("Leave home", "2027-05-19")
  for (departure, stops) in [("2027-04-19", 1), ("2027-04-19", 2), ("2027-03-19", 2)] {
    tab.click("Undo")
    expect (tab.value("Leave home"), tab.count(css(".stop"))) == (departure, stops)
  }
}

// ## Two tabs

test "another tab's departure shows at once in a field that she hasn't left, and then stands" {
  set_time_limit(2m)
  first = open_tab("/")
  second = open_tab("/")
  set_bearable(first, "1000")
  type_date(first, "04/19/2027")
  expect first.has_text(
    css(".answer"),
    "Tern Pole to Pole is the cheapest you could bear, at $164.",
  )

  type_date(second, "02/10/2027")
  second.press("enter")
  expect first.value("Leave home") == "2027-02-10"
  expect first.texts(css(".return b")) == ["Feb 25, 2027"]
  expect first.has_text(css(".answer"), "Ptarmigan Winter is the cheapest you could bear, at $82.")

  type_date(first, "01/01/1999")
  first.press("enter")
  for tab in [first, second] { expect tab.value("Leave home") == "2027-02-10" }
}

test "a bad date in a tab that was asleep leaves the departure that was entered meanwhile" {
  tab = open_example()
  if each(false, true) { tab.type("Leave home", "2031-04-19") }
  while_asleep(tab, other => enter(other, "Leave home", "2031-02-10"))
  enter(tab, "Leave home", "1999-01-01")
  expect tab.value("Leave home") == "2031-02-10"
  tab.reload()
  expect tab.value("Leave home") == "2031-02-10"
}

type DateStep = good_date | bad_date | enter | leave | nights | undo | redo

data Version { departure: Text = "2027-03-19", nights: Int = 8 }

// What the model knows of a tab. An entry of a date becomes a step only when it ends.
data Typist {
  // What the field holds, and the date that she began her entry with.
  field: Text = "2027-03-19",
  began: Text? = none,
  // Another tab's change clears her steps, along with the one that she's typed so far.
  is_entry_cleared: Bool = false,
  undone: List<Version> = [],
  done: List<Version> = [],
}

fn Typist.add_step(edit self, before: Version) {
  @done.push(before)
  @undone = []
}

fn Typist.end_entry(edit self, now: Version) {
  if @began.take() is some(departure) and departure != now.departure and not @is_entry_cleared {
    @add_step(Version { ..now, departure })
  }
}

// There are few dates, so that an entry often comes back to one that the trip has had.
const good_dates: List<Text> = ["2027-03-19", "2027-04-19", "2027-02-10"]

table first_stay(departure: Str) -> Str {
  "2027-03-19" => "Mar 19 – Mar 26"
  "2027-04-19" => "Apr 19 – Apr 26"
  else         => "Feb 10 – Feb 17"
}

// The sessions are drawn in a loop, since new tabs for each would take minutes.
test "however two tabs take turns at the departure, its field, Undo and Redo are the model's" {
  set_time_limit(5m)
  var rng = random.new(each(0..3))
  tabs = [open_tab("/"), open_tab("/")]
  var typists = [Typist {}, Typist {}], now = Version {}, turn = 0
  steps = DateStep.all[..] + [DateStep.good_date, :good_date, :bad_date]
  for count in 0..150 {
    if rng.below(5) == 0 { turn = 1 - turn }
    tab = tabs[turn]
    step = steps[rng.below(steps.size)]
    before = copy now
    edit typist = typists[turn]
    if step is not (:good_date | :bad_date) { typist.end_entry(now) }
    match step {
      :good_date | :bad_date => {
        typed = if step == :good_date { good_dates[rng.below(3)] } else { "1999-01-01" }
        began = typist.began else now.departure
        tab.type("Leave home", typed)
        now.departure = if step == :good_date { typed } else { began }
        typist = Typist { ..typist, field: typed, began, is_entry_cleared: false }
      }
      :enter => tab.press_in("Leave home", "enter")
      :nights => {
        typist.add_step(now)
        now.nights = 9 + count
        enter(tab, "Nights at stop 2", "{now.nights}")
      }
      :undo if typist.done.pop() is some(earlier) => {
        typist.undone.push(replace(edit now, earlier))
        tab.click(role(:button, "Undo"))
      }
      :redo if typist.undone.pop() is some(later) => {
        typist.done.push(replace(edit now, later))
        tab.click(role(:button, "Redo"))
      }
      else => tab.focus("Add a stop")
    }

    if typist.began is none {
      typist.field = now.departure
      expect tab.is_disabled(role(:button, "Undo")) == typist.done.is_empty()
      expect tab.is_disabled(role(:button, "Redo")) == typist.undone.is_empty()
    }

    edit other = typists[1 - turn]
    if now != before {
      other = Typist { ..other, is_entry_cleared: true, undone: [], done: [] }
    }

    if now.departure != before.departure { other = Typist { field: now.departure } }
    for i, shown in tabs {
      expect shown.value("Leave home") == typists[i].field
      expect shown.texts(css(".when"))[0] == first_stay(now.departure)
      expect shown.value("Nights at stop 2") == "{now.nights}"
    }
  }
}

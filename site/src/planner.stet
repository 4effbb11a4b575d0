// What the traveler has entered, which is saved in the browser, and all that follows from it.
import locale
import time
import extra/undo
import ./rules/bad_trip
import ./rules/catalog
import ./rules/comparison
import ./rules/example { example_plan }
import ./rules/plan { Plan }
import ./rules/trip { Departure, Stop, Trip }
import ./saved_plan { saved_plan }

var today = locale.local_date(Clock.now()) else time.date(Clock.now())
var history = undo.History<Plan>.new(100)

// A date that she's still typing. The trip follows each key, and `latest` is where it's got to.
data DepartureEntry { began: Departure, latest: Departure, history_before: undo.History<Plan> }

var departure_entry: DepartureEntry? = none

live example = example_plan(@today)

// After another tab's change, an Undo here would erase that tab's work.
live saved = saved_plan(@example, on.outside_change: clear_history())

pub live plan = @saved.plan
pub live is_example = @plan == @example
pub live is_unreadable = @saved.is_unreadable
pub live can_undo = @history.can_undo()
pub live can_redo = @history.can_redo()

// This turns false as soon as anything else moves the departure, such as another tab.
pub live is_typing_departure = @departure_entry?.latest == @plan.trip.departure

pub live incidents = bad_trip.incidents_in(@plan)
pub live has_bad_trip = not @incidents.is_empty()
pub live quotes = comparison.quotes_for(catalog.policies, @plan)
pub live dropped = comparison.dropped_for(catalog.policies, @plan)

fn clear_history() {
  @history.clear()
  if edit @departure_entry is some(entry) { entry.history_before.clear() }
}

// Other files change the plan only through here. Another tab may have changed it since it was
// drawn, so find a row by its id.
pub fn change<R: Owned>(make_change: pure fn(edit Plan) -> R) -> R {
  finish_departure()
  (before, answer) = @saved.change(it => {
    old_plan = copy it
    (old_plan, make_change(edit it))
  })

  if before != @plan { @history.record(before) }
  answer
}

pub fn change_stop(id: Int, make_change: pure fn(edit Stop)) {
  change(plan => {
    for edit stop in plan.trip.stops {
      if stop.id == id { make_change(edit stop) }
    }
  })
}

// At a date such as February 30, `typed` is none, and the trip goes back to where it was. It
// doesn't stay on February 3, which she only passed through.
pub fn type_departure(typed: Departure?) {
  @saved.read_again()  // A tab that was asleep may not have heard of the date that stands.
  if not @is_typing_departure { finish_departure() }
  standing = @plan.trip.departure
  var entry = @departure_entry.take()
    else DepartureEntry { began: standing, latest: standing, history_before: @history }
  departure = typed else entry.began
  if departure != standing { change(it => it.trip.departure = departure) }

  // All of her keys make one step for Undo, or none if they've led back to where she began.
  @history = entry.history_before
  if departure != entry.began {
    @history.record(Plan { ..@plan, trip: Trip { ..@plan.trip, departure: entry.began } })
  }

  entry.latest = departure
  @departure_entry = entry
}

pub fn finish_departure() { @departure_entry = none }

// Another tab may still have a form open on something that's been removed here. So ids follow the
// clock, and one that has been freed isn't given to anything else.
pub fn new_id() -> Int { @plan.unused_id(at_least: Clock.now().ms()) }

pub fn start_blank() {
  departure = Departure.of(@today) else @example.trip.departure
  change(it => it = Plan { trip: Trip { departure } })
}

pub fn load_example() {
  fresh = @example
  change(it => it = fresh)
}

pub fn undo_change() {
  var restored = copy @plan
  if @history.undo(edit restored) { restore(restored) }
}

pub fn redo_change() {
  var restored = copy @plan
  if @history.redo(edit restored) { restore(restored) }
}

// A tab that was frozen may only now find that another has changed the plan, which then stands.
fn restore(restored: Plan) {
  finish_departure()
  last_seen = copy @plan
  @saved.change(it => if it == last_seen { it = copy restored })
}

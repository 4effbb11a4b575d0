// What the traveler has entered, the ways to change it, and all that follows from it.
import locale
import time
import ./rules/bad_trip
import ./rules/catalog
import ./rules/comparison
import ./rules/example { example_plan }
import ./rules/history { History }
import ./rules/plan { Plan }
import ./rules/topic
import ./rules/trip { Departure, Stop, Trip }
import ./saved_plan { saved_plan }

var today = locale.local_date(Clock.now()) else time.date(Clock.now())
var history = History()

live example = example_plan(@today)

// After another tab's change, an Undo here would erase that tab's work.
live saved = saved_plan(@example, on.outside_change: @history.clear())

pub live plan = @saved.plan
pub live is_example = @plan == @example
pub live is_unreadable = @saved.is_unreadable
pub live can_undo = @history.can_undo()
pub live can_redo = @history.can_redo()
pub live is_step_open = @history.is_step_open

pub live incidents = bad_trip.incidents_in(@plan)
pub live has_bad_trip = not @incidents.is_empty()
pub live topics = topic.topics_for(@plan.mishaps, @has_bad_trip)
pub live quotes = comparison.quotes_for(catalog.policies, @plan)
pub live dropped = comparison.dropped_for(catalog.policies, @plan)

pub fn read_again() { @saved.read_again() }

// Makes one step for Undo. Another tab may have changed the plan since it was drawn, so find a row
// by its id.
pub fn change<R: Owned>(make_change: pure fn(edit Plan) -> R) -> R {
  (before, answer) = @saved.change(it => {
    old_plan = copy it
    (old_plan, make_change(edit it))
  })

  @history.record(before, @plan)
  answer
}

pub fn change_stop(id: Int, make_change: pure fn(edit Stop)) {
  change(plan => {
    for edit stop in plan.trip.stops {
      if stop.id == id { make_change(edit stop) }
    }
  })
}

// Starts a step for Undo that takes several changes. It's open until anything else is done here.
pub fn open_step() { @history.open_step() }

// `take_back` undoes the whole of the open step, and not just this change.
pub fn change_in_open_step(make_change: pure fn(edit Plan), take_back: pure fn(edit Plan)) {
  var changed = copy @plan
  make_change(edit changed)
  if changed != @plan { @saved.change(make_change) }

  var before = copy @plan
  take_back(edit before)
  @history.revise_open_step(before, @plan)
}

// Another tab may still have a form open on something that's been removed here. So ids follow the
// clock, and one that has been freed isn't given to anything else.
pub fn new_id() -> Int { @plan.unused_id(at_least: Clock.now().ms()) }

pub fn start_blank() {
  departure = Departure.of(@today) else @example.trip.departure
  change(it => it = Plan { trip: Trip { departure } })
}

pub fn load_example() {
  fresh = @example
  change(it => it = fresh)
}

pub fn undo_change() {
  var restored = copy @plan
  if @history.undo(edit restored) { restore(restored) }
}

pub fn redo_change() {
  var restored = copy @plan
  if @history.redo(edit restored) { restore(restored) }
}

// A tab that was frozen may only now find that another has changed the plan, which then stands.
fn restore(restored: Plan) {
  last_seen = copy @plan
  @saved.change(it => if it == last_seen { it = copy restored })
}

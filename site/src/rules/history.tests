import time { Date }
import ./trip { Trip }

fn on_day(day: Int) -> Plan {
  Plan { trip: Trip { departure: Date { year: 2027, month: 3, day } } }
}

fn days_undone(take history: History, today: Int) -> List<Int> {
  var plan = on_day(today), days = List<Int>()
  while history.undo(edit plan) { days.push(plan.trip.departure.day) }
  days
}

test "an open step is one step however often it's revised, and the next change closes it" {
  var history = History()
  history.open_step()
  for day in [2, 3] { history.revise_open_step(on_day(1), on_day(day)) }
  history.record(on_day(3), on_day(4))
  expect not history.is_step_open and days_undone(history, 4) == [3, 1]
}

test "an open step that comes to nothing costs neither Redo nor the oldest step" {
  var history = History(), plan = on_day(2)
  for _ in 0..max_steps { history.record(on_day(1), on_day(2)) }
  has_redo = each(false, true) and history.undo(edit plan)
  history.open_step()
  history.revise_open_step(plan, on_day(9))
  expect not history.can_redo()
  history.revise_open_step(plan, plan)
  expect history.can_redo() == has_redo
  expect days_undone(history, 2).size == if has_redo { 99 } else { 100 }
}

test "clearing forgets an open step's change, and leaves it open" {
  var history = History()
  history.open_step()
  history.revise_open_step(on_day(1), on_day(2))
  history.clear()
  expect history.is_step_open and not history.can_undo()
}

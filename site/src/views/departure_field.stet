// The day that she leaves home, beside the day that she's back.
import browser
import locale
import time { Date }
import ../planner
import ../rules/trip { Departure }

live itinerary = planner.plan.trip

// The field has a var of its own, since typing a year goes through dates such as 0002-03-19.
pub view DepartureField() {
  var typed: Date? = @itinerary.departure
  live last_day = @itinerary.day_count() - 1

  // If the field was taken away while it had the focus, it never heard her leave.
  task begin_afresh { planner.finish_departure() }

  task follow_plan {
    restart on @itinerary.departure

    if planner.is_typing_departure { return }
    finish()

    // Stet holds a new value back from a date that she's still in. A new `key` would show it, but
    // would lose her place and her next keys.
    await next_draw()
    document.element("input#departure").value = "{@itinerary.departure}"
  }

  fn save() {
    planner.type_departure(if @typed is some(date) { Departure.of(date) } else { none })
  }

  fn finish() {
    planner.finish_departure()
    @typed = @itinerary.departure
  }

  <div class="dates">
    <label>
      "Leave home"
      <input
        id="departure"
        type="date"
        min="2000-01-01"
        max="2999-12-31"
        value={edit @typed}
        on.change={save()}
        on.keydown.enter={finish()}
        on.blur={finish()}
      />
    </label>
    <p class="return">
      <small>"Back on"</small>
      <b>{locale.date(@itinerary.date_of(@last_day))}</b>
      <small>"{@itinerary.day_count().with_noun("day", "days")} in all"</small>
    </p>
  </div>
}

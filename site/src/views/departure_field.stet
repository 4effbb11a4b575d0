// The day that she leaves home, beside the day that she's back.
import browser
import locale
import time { Date }
import ../planner
import ../rules/trip { Departure }

live itinerary = planner.plan.trip

// A date that she's still typing. The trip follows each key, and `latest` is where it's got to. All
// of her keys make one step for Undo, or none if they lead back to where she began.
data Entry { began: Departure, latest: Departure }

pub view DepartureField() {
  // The field has a var of its own, since typing a year goes through dates such as 0002-03-19.
  var typed: Date? = @itinerary.departure
  var entry: Entry? = none

  // An entry is over once this tab changes anything else, or another tab moves the departure.
  live is_typing = planner.is_step_open and @entry?.latest == @itinerary.departure
  live last_day = @itinerary.day_count() - 1

  fn follow_key() {
    planner.read_again()  // A tab that was asleep may not have heard of the date that stands.
    if not @is_typing {
      planner.open_step()
      @entry = none
    }

    began = @entry?.began else @itinerary.departure

    // At a date such as February 30, the trip goes back to where it was. It doesn't stay on
    // February 3, which she only passed through.
    latest = if @typed is some(date) { Departure.of(date) else began } else { began }
    planner.change_in_open_step(
      plan => plan.trip.departure = latest,
      take_back: plan => plan.trip.departure = began,
    )
    @entry = Entry { began, latest }
  }

  fn end_entry() {
    @entry = none
    @typed = @itinerary.departure
  }

  task follow_plan {
    restart on @itinerary.departure

    if @is_typing { return }
    end_entry()

    // Stet holds a new value back from a date that she's still in. A new `key` would show it, but
    // would lose her place and her next keys.
    await next_draw()
    document.element("input#departure").value = "{@itinerary.departure}"
  }

  <div class="dates">
    <label>
      "Leave home"
      <input
        id="departure"
        type="date"
        min="2000-01-01"
        max="2999-12-31"
        value={edit @typed}
        on.change={follow_key()}
        on.keydown.enter={end_entry()}
        on.blur={end_entry()}
      />
    </label>
    <p class="return">
      <small>"Back on"</small>
      <b>{locale.date(@itinerary.date_of(@last_day))}</b>
      <small>"{@itinerary.day_count().with_noun("day", "days")} in all"</small>
    </p>
  </div>
}

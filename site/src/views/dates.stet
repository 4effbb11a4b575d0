import locale
import ../rules/trip { Trip }

// Writes some days of a trip as "Mar 19 – Mar 26", or as "Mar 19" if there's only one.
pub fn date_span(trip: Trip, first_day: Int, last_day: Int) -> Text {
  first = date_text(trip, first_day)
  if first_day == last_day { return first }
  "{first} – {date_text(trip, last_day)}"
}

// It has the year if the trip is long enough for a date to come round twice.
fn date_text(trip: Trip, day: Int) -> Text {
  locale.date(trip.date_of(day), if trip.day_count() > 365 { :medium } else { :month_and_day })
}

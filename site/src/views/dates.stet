import locale
import ../rules/trip { Trip }

// Writes some days of a trip as "Mar 19 – Mar 26", or as "Mar 19" if there's only one.
pub fn date_span(trip: Trip, first_day: Int, last_day: Int) -> Text {
  first = locale.date(trip.date_of(first_day), :month_and_day)
  if first_day == last_day { return first }
  "{first} – {locale.date(trip.date_of(last_day), :month_and_day)}"
}

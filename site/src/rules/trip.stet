// An itinerary. It's a first day and a number of nights at each stop, so it can't have holes or
// overlaps. Days are counted from 0, which is the day she leaves home.
import time { Date }
import ./activities { Activity }
import ./places { Place }

pub const max_nights = 365

pub type Nights = Int where 0 <= it <= max_nights, "Enter from 0 to 365 nights."
pub type Departure = Date where 2000 <= it.year <= 2999

pub data Stop { key id: Int, place: Place, nights: Nights, activities: List<Activity> = [] }
pub data Trip { departure: Departure, stops: List<Stop> = [] }

// The spelling that she gave first is the one that stays.
pub fn Stop.add_activity(edit self, activity: Activity) {
  spec was_there = (old @activities).any(it => it.is_same_as(activity))
  claim @activities == if was_there { old @activities } else { old @activities + [activity] }

  if not @activities.any(it => it.is_same_as(activity)) { @activities.push(activity) }
}

// Both the day she leaves and the day she comes home count.
pub fn Trip.day_count(self) -> Int { @stops.sum(stop => stop.nights) + 1 }

pub fn Trip.date_of(self, day: Int) -> Date {
  claim result.day_number() == @departure.day_number() + day

  @departure.plus_days(day) else panic("the trip runs past the end of the calendar")
}

pub fn Trip.arrival_day(self, position: Size) -> Int { @stops[..position].sum(stop => stop.nights) }

// A day of moving on belongs to both stops, since she spends part of it at each.
pub spec fn is_at(trip: Trip, position: Int, day: Int) -> Bool {
  0 <= position < trip.stops.size
    and trip.stops[..position].sum(stop => stop.nights) <= day
    and day <= trip.stops[..position + 1].sum(stop => stop.nights)
}

pub fn Trip.days_at(self, position: Size) -> List<Int> {
  claim not result.is_empty()
  claim every day: Int { result.has(day) == is_at(self, position, day) }

  arrival = @arrival_day(position)
  days = List.filled_by(@stops[position].nights + 1, night => arrival + night)
  prove every day in arrival..arrival + days.size { days[day - arrival] == day and days.has(day) }
  days
}

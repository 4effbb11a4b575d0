// Whether a policy covers the whole of a trip, and if it doesn't, which days it misses and why.
import ./places { Place, Region }
import ./trip { Activity, Stop, Trip }

// Where, when and doing what a policy is in force. Months are numbered from 1.
pub data Cover {
  regions: List<Region> = Region.all,
  except_places: List<Place> = [],
  activities: List<Activity>,
  max_days: Size,
  months: List<Int> = [1, 2, 3, 4, 5, 6, 7, 8, 9, 10, 11, 12],
}

pub type Reason = too_long | out_of_season | place(Place) | activity(Activity)
pub data Gap { reason: Reason, days: List<Int> }

// The rule as the brief gives it: every day, every place and every activity.
pub spec fn covers_whole_trip(cover: Cover, trip: Trip) -> Bool {
  covers_every_day(cover, trip) and every stop in trip.stops { covers_stop(cover, stop) }
}

spec fn covers_every_day(cover: Cover, trip: Trip) -> Bool {
  every day in 0..=trip.stops.sum(stop => stop.nights) {
    day < cover.max_days and cover.months.has(trip.date_of(day).month)
  }
}

spec fn covers_stop(cover: Cover, stop: Stop) -> Bool {
  covers_place = cover.regions.has(stop.place.region) and not cover.except_places.has(stop.place)
  covers_place and every activity in stop.activities { cover.activities.has(activity) }
}

pub fn Cover.gaps(self, trip: Trip) -> List<Gap> {
  claim result.is_empty() == covers_whole_trip(self, trip)

  var gaps = @calendar_gaps(trip)
  for position, stop in trip.stops {
    invariant gaps.is_empty()
      == (covers_every_day(self, trip)
        and every i in 0..position { covers_stop(self, trip.stops[i]) })

    days = trip.days_at(position)
    gaps += @objections_to(stop).map(reason => Gap { reason, days })
  }

  gaps
}

fn Cover.calendar_gaps(self, trip: Trip) -> List<Gap> {
  claim result.is_empty() == covers_every_day(self, trip)

  var late_days = List<Int>(), closed_days = List<Int>()
  for day in 0..trip.day_count() {
    invariant late_days.is_empty() == (day <= @max_days)
    invariant closed_days.is_empty()
      == every past in 0..day { @months.has(trip.date_of(past).month) }

    if day >= @max_days { late_days.push(day) }
    if not @months.has(trip.date_of(day).month) { closed_days.push(day) }
  }

  var gaps = List<Gap>()
  if not late_days.is_empty() { gaps.push(Gap { reason: :too_long, days: late_days }) }
  if not closed_days.is_empty() { gaps.push(Gap { reason: :out_of_season, days: closed_days }) }
  gaps
}

// If the place itself isn't covered, what she does there is beside the point.
fn Cover.objections_to(self, stop: Stop) -> List<Reason> {
  claim result.is_empty() == covers_stop(self, stop)

  if not @regions.has(stop.place.region) or @except_places.has(stop.place) {
    return [:place(stop.place)]
  }

  stop.activities.filter(it => not @activities.has(it)).map(it => Reason.activity(it))
}

// Each day once, however many gaps it falls in.
pub fn missed_days(gaps: [Gap]) -> Set<Int> { Set.of(gaps.flat_map(gap => gap.days)) }

// Joins days into runs, each given by its first and last day.
pub fn runs_of(days: Set<Int>) -> List<(Int, Int)> {
  var in_order = List<Int>(), runs = List<(Int, Int)>()
  for day in days { in_order.push(day) }
  for day in in_order.sorted() {
    if edit runs.last() is some(run) and run.1 == day - 1 {
      run.1 = day
    } else {
      runs.push((day, day))
    }
  }

  runs
}

expect runs_of(Set.of([7, 1, 2, 3, 5, 6])) == [(1, 3), (5, 7)] and runs_of(Set.of([4])) == [(4, 4)]

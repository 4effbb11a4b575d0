// Whether a policy covers the whole of a trip, and if it doesn't, which days it misses and why.
import ./activities { Activity }
import ./places { Place, Region }
import ./trip { Stop, Trip, is_at }

pub type Allowed = anything | only(List<Activity>)

// Where, when and doing what a policy is in force. Months are numbered from 1.
pub data Cover {
  regions: List<Region> = Region.all,
  except_places: List<Place> = [],
  activities: Allowed,
  max_days: Size,
  months: List<Int> = [1, 2, 3, 4, 5, 6, 7, 8, 9, 10, 11, 12],
}

pub type Reason = too_long | out_of_season | place(Place) | activity(Activity)
pub data Gap { reason: Reason, days: List<Int> }

// The rule as the brief gives it: every day, every place and every activity.
pub spec fn covers_whole_trip(cover: Cover, trip: Trip) -> Bool {
  covers_every_day(cover, trip) and every stop in trip.stops { covers_stop(cover, stop) }
}

spec fn covers_every_day(cover: Cover, trip: Trip) -> Bool {
  every day in 0..=last_day(trip) { is_in_force(cover, trip, day) }
}

spec fn last_day(trip: Trip) -> Int { trip.stops.sum(stop => stop.nights) }

spec fn is_in_force(cover: Cover, trip: Trip, day: Int) -> Bool {
  day < cover.max_days and cover.months.has(trip.date_of(day).month)
}

spec fn covers_stop(cover: Cover, stop: Stop) -> Bool {
  covers_place = cover.regions.has(stop.place.region) and not cover.except_places.has(stop.place)
  covers_place and every activity in stop.activities { covers_activity(cover, activity) }
}

spec fn covers_activity(cover: Cover, activity: Activity) -> Bool {
  match cover.activities {
    :anything => true
    :only(named) => any one in named { one == activity }
  }
}

spec fn is_off_calendar(cover: Cover, trip: Trip, day: Int) -> Bool {
  0 <= day <= last_day(trip) and not is_in_force(cover, trip, day)
}

// A day of the trip on which the policy isn't in force, or that she spends even in part at a stop
// that it doesn't cover.
pub spec fn is_uncovered(cover: Cover, trip: Trip, day: Int) -> Bool {
  is_off_calendar(cover, trip, day) or any position, stop in trip.stops {
    is_at(trip, position, day) and not covers_stop(cover, stop)
  }
}

// The reason that she's given for a day is true of that day.
spec fn is_true_of(reason: Reason, day: Int, cover: Cover, trip: Trip) -> Bool {
  match reason {
    :too_long => cover.max_days <= day <= last_day(trip)
    :out_of_season => 0 <= day <= last_day(trip) and not cover.months.has(trip.date_of(day).month)
    else => any position, stop in trip.stops {
      is_at(trip, position, day) and is_objection(reason, cover, stop)
    }
  }
}

spec fn is_objection(reason: Reason, cover: Cover, stop: Stop) -> Bool {
  match reason {
    :place(place) => place == stop.place
      and (not cover.regions.has(place.region) or cover.except_places.has(place))
    :activity(activity) => stop.activities.has(activity) and not covers_activity(cover, activity)
    else => false
  }
}

spec fn is_in_a_gap(gaps: [Gap], day: Int) -> Bool {
  any gap in gaps { gap.days.has(day) }
}

spec fn is_given(gaps: [Gap], reason: Reason, day: Int) -> Bool {
  any gap in gaps { gap.reason == reason and gap.days.has(day) }
}

// The gaps hold just the days without cover, each under every reason that's true of it, and no
// other.
pub spec fn are_the_gaps(gaps: [Gap], cover: Cover, trip: Trip) -> Bool {
  (every day: Int { is_in_a_gap(gaps, day) == is_uncovered(cover, trip, day) })
    and are_explained(gaps, cover, trip)
    and hide_no_reason(gaps, cover, trip)
}

spec fn hide_no_reason(gaps: [Gap], cover: Cover, trip: Trip) -> Bool {
  every reason: Reason {
    every day: Int {
      if is_true_of(reason, day, cover, trip) { is_given(gaps, reason, day) }
    }
  }
}

spec fn are_explained(gaps: [Gap], cover: Cover, trip: Trip) -> Bool {
  every gap in gaps {
    not gap.days.is_empty() and every day in gap.days { is_true_of(gap.reason, day, cover, trip) }
  }
}

spec fn gives_calendar_reasons(gaps: [Gap], cover: Cover, trip: Trip) -> Bool {
  every day: Int {
    (if is_true_of(:too_long, day, cover, trip) { is_given(gaps, :too_long, day) })
      and if is_true_of(:out_of_season, day, cover, trip) { is_given(gaps, :out_of_season, day) }
  }
}

spec fn gives_objections(gaps: [Gap], cover: Cover, trip: Trip, position: Int) -> Bool {
  every reason: Reason {
    every day: Int {
      if is_at(trip, position, day) and is_objection(reason, cover, trip.stops[position]) {
        is_given(gaps, reason, day)
      }
    }
  }
}

pub fn Cover.gaps(self, trip: Trip) -> List<Gap> {
  claim result.is_empty() == covers_whole_trip(self, trip)
  claim are_the_gaps(result, self, trip)

  var gaps = @calendar_gaps(trip)
  for position, stop in trip.stops {
    invariant gaps.is_empty()
      == (covers_every_day(self, trip)
        and every i in 0..position { covers_stop(self, trip.stops[i]) })
    invariant are_explained(gaps, self, trip)
    invariant every day: Int {
      is_in_a_gap(gaps, day)
        == (is_off_calendar(self, trip, day)
          or any i in 0..position { is_at(trip, i, day) and not covers_stop(self, trip.stops[i]) })
    }

    invariant gives_calendar_reasons(gaps, self, trip)
    invariant every i in 0..position { gives_objections(gaps, self, trip, i) }

    days = trip.days_at(position)
    gaps += @objections_to(stop).map(reason => Gap { reason, days })
  }

  gaps
}

fn Cover.calendar_gaps(self, trip: Trip) -> List<Gap> {
  claim result.is_empty() == covers_every_day(self, trip)
  claim are_explained(result, self, trip) and gives_calendar_reasons(result, self, trip)
  claim every day: Int { is_in_a_gap(result, day) == is_off_calendar(self, trip, day) }

  var late_days = List<Int>(), closed_days = List<Int>()
  for day in 0..trip.day_count() {
    invariant late_days.is_empty() == (day <= @max_days)
    invariant closed_days.is_empty()
      == every past in 0..day { @months.has(trip.date_of(past).month) }
    invariant every past: Int { late_days.has(past) == (@max_days <= past < day) }
    invariant every past: Int {
      closed_days.has(past) == (0 <= past < day and not @months.has(trip.date_of(past).month))
    }

    if day >= @max_days { late_days.push(day) }
    if not @months.has(trip.date_of(day).month) { closed_days.push(day) }
  }

  var gaps = List<Gap>()
  if not late_days.is_empty() { gaps.push(Gap { reason: :too_long, days: late_days }) }
  if not closed_days.is_empty() { gaps.push(Gap { reason: :out_of_season, days: closed_days }) }
  gaps
}

// The place comes first, and then the activities in her own order.
fn Cover.objections_to(self, stop: Stop) -> List<Reason> {
  claim result.is_empty() == covers_stop(self, stop)
  claim every reason: Reason { result.has(reason) == is_objection(reason, self, stop) }

  var reasons = List<Reason>()
  if not @regions.has(stop.place.region) or @except_places.has(stop.place) {
    reasons.push(:place(stop.place))
  }

  reasons + stop.activities.filter(it => not @activities.has(it)).map(it => Reason.activity(it))
}

fn Allowed.has(self, activity: Activity) -> Bool {
  :only(named) = self else return true
  named.has(activity)
}

// Each day once, however many gaps it falls in.
pub fn missed_days(gaps: [Gap]) -> Set<Int> {
  claim every day: Int { result.has(day) == is_in_a_gap(gaps, day) }

  Set.of(gaps.flat_map(gap => gap.days))
}

spec fn is_in_a_run(runs: [(Int, Int)], day: Int) -> Bool {
  any run in runs { run.0 <= day <= run.1 }
}

// Joins days into runs, each given by its first and last day.
pub fn runs_of(days: Set<Int>) -> List<(Int, Int)> {
  claim every day: Int { days.has(day) == is_in_a_run(result, day) }

  var in_order = List<Int>(), runs = List<(Int, Int)>()
  for day in days { in_order.push(day) }
  prove every day: Int { in_order.has(day) == days.has(day) }
  in_order.sort()
  for at, day in in_order {
    invariant every run in runs { run.0 <= run.1 }
    invariant every past: Int { in_order[..at].has(past) == is_in_a_run(runs, past) }

    if edit runs.last() is some(run) and run.1 == day - 1 {
      run.1 = day
    } else {
      runs.push((day, day))
    }
  }

  runs
}

expect runs_of(Set.of([7, 1, 2, 3, 5, 6])) == [(1, 3), (5, 7)] and runs_of(Set.of([4])) == [(4, 4)]

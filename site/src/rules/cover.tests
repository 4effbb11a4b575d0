import time { Date }

const anywhere = Cover { activities: :only([:hiking]), max_days: 30 }

fn trip_from(date: Str, take stops: List<Stop>) -> Trip {
  Trip { departure: Date.parse(date) else panic("not a date"), stops }
}

fn stay(place: Place, nights: Int, take activities: List<Activity> = []) -> Stop {
  Stop { id: 0, place, nights, activities }
}

test "the day she comes home has to be covered too" {
  expect anywhere.gaps(trip_from("2027-05-01", [stay(:peru, 29)])).is_empty()
  expect anywhere.gaps(trip_from("2027-05-01", [stay(:peru, 20), stay(:chile, 10)]))
    == [Gap { reason: :too_long, days: [30] }]
}

test "one day out of season is a gap, at either end" {
  summer = Cover { ..anywhere, months: [6] }
  expect summer.gaps(trip_from("2027-06-01", [stay(:italy, 29)])).is_empty()
  expect summer.gaps(trip_from("2027-05-31", [stay(:italy, 5)]))
    == [Gap { reason: :out_of_season, days: [0] }]
  expect summer.gaps(trip_from("2027-06-26", [stay(:italy, 5)]))
    == [Gap { reason: :out_of_season, days: [5] }]
}

test "a trip that starts and ends in season can still miss the middle" {
  cover = Cover { ..anywhere, max_days: 90, months: [1, 3] }
  expect missed_days(cover.gaps(trip_from("2028-01-31", [stay(:italy, 30)]))).size == 29
  expect missed_days(cover.gaps(trip_from("2999-01-31", [stay(:italy, 30)]))).size == 28
}

test "a stop with no night still has to be covered" {
  europe = Cover { ..anywhere, regions: [:europe] }
  trip = trip_from("2027-05-01", [stay(:spain, 3), stay(:morocco, 0), stay(:spain, 2)])
  expect europe.gaps(trip) == [Gap { reason: :place(:morocco), days: [3] }]
}

test "a country can be left out of a region that's covered" {
  cover = Cover { ..anywhere, except_places: [:cuba] }
  trip = trip_from("2027-05-01", [stay(:mexico, 2), stay(:cuba, 1)])
  expect cover.gaps(trip) == [Gap { reason: :place(:cuba), days: [2, 3] }]
}

test "each excluded activity is named, and a day is missed only once" {
  trip = trip_from("2027-05-01", [stay(:fiji, 1, [:diving, :hiking, :surfing])])
  gaps = anywhere.gaps(trip)
  expect gaps.map(gap => gap.reason) == [:activity(:diving), :activity(:surfing)]
  expect missed_days(gaps).size == 2
}

test "runs hold the days in order, and no two of them could be joined" (days: List<u8>) {
  runs = runs_of(Set.of(days.map(day => Int(day))))
  listed = runs.flat_map(((first, last)) => List.filled_by(last - first + 1, i => first + i))
  expect listed == List.filled_by(256, day => day).filter(day => days.has(u8(day)))
  for i in 1..runs.size { expect runs[i - 1].1 + 1 < runs[i].0 }
}

test "every reason is given when a stop is late, out of season and not covered" {
  cover = Cover { ..anywhere, regions: [:europe], max_days: 4, months: [12] }
  trip = trip_from("2027-12-27", [stay(:spain, 2, [:diving]), stay(:peru, 4, [:diving])])
  expect cover.gaps(trip) == [
    Gap { reason: :too_long, days: [4, 5, 6] },
    Gap { reason: :out_of_season, days: [5, 6] },
    Gap { reason: :activity(:diving), days: [0, 1, 2] },
    Gap { reason: :place(:peru), days: [2, 3, 4, 5, 6] },
    Gap { reason: :activity(:diving), days: [2, 3, 4, 5, 6] },
  ]
}

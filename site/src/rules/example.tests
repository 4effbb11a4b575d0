import ./catalog
import ./comparison

test "the example is in the future, and drops the same four policies in any year" {
  today = each(Date { year: 2027, month: 3, day: 18 }, Date { year: 2027, month: 3, day: 19 })
  example = example_plan(today)
  expect example.trip.departure > today
  expect comparison.dropped_for(catalog.policies, example).map(it => it.policy.name)
    == ["Goldfinch Card", "Ptarmigan Winter", "Stork Europe", "Dove City Break"]
}

test "there's an example whatever the device's date is" (today: Date) {
  departure = example_plan(today).trip.departure
  expect (departure.month, departure.day) == (3, 19)
  expect departure > today or departure.year == 2999
}

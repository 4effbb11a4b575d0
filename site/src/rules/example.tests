import ./catalog
import ./comparison

test "the example is in the future, and drops the same four policies in any year" {
  today = each(Date { year: 2027, month: 3, day: 18 }, Date { year: 2027, month: 3, day: 19 })
  example = example_plan(today)
  expect example.trip.departure > today
  expect comparison.dropped_for(catalog.policies, example).map(it => it.policy.name)
    == ["Goldfinch Card", "Ptarmigan Winter", "Stork Europe", "Dove City Break"]
}

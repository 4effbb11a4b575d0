const laptop = Loss { name: "Laptop", category: :electronics, cost: 1000, age: 3 }

const worn = Terms { depreciation: terms.Depreciation { gadgets: 20, others: 10, at_most: 70 } }

fn paid_for(loss: Loss, under: Terms, cause: Cause = :theft) -> Usd {
  Line.assess(under, cause, loss).paid
}

test "things lose value by the year, down to a floor" {
  expect paid_for(Loss { ..laptop, age: 0 }, worn) == 1000
  expect paid_for(laptop, worn) == 400
  expect paid_for(Loss { ..laptop, age: 99 }, worn) == 300
  expect paid_for(Loss { ..laptop, category: :cameras }, worn) == 400
  expect paid_for(Loss { ..laptop, category: each(:clothing, :sports_gear, :other_things) }, worn)
    == 700
}

test "jewelry, cash and passports don't wear out" {
  expect paid_for(Loss { ..laptop, category: each(:jewelry, :cash, :documents) }, worn) == 1000
}

test "a fraction of a cent goes to the traveler" {
  expect paid_for(Loss { ..laptop, cost: 0.99, age: 1 }, worn) == 0.80
}

test "the tightest item cap applies, to the depreciated value" {
  capped = Terms {
    ..worn,
    item_caps: [
      Limit { scope: :section(:baggage), amount: 350 },
      Limit { scope: :group(:valuables), amount: 250 },
      Limit { scope: :category(:cameras), amount: 10 },
    ],
  }

  line = Line.assess(capped, :theft, laptop)
  expect (line.cut_at(:depreciation), line.cut_at(:item_caps), line.paid) == (600, 150, 250)
}

test "an exclusion needs its scope, and its cause if it names one" {
  checked = Terms { exclusions: [Exclusion { scope: :group(:valuables), cause: :airline }] }
  expect paid_for(laptop, checked, cause: :airline) == 0
  expect paid_for(laptop, checked, cause: :theft) == 1000
  expect paid_for(Loss { ..laptop, category: :clothing }, checked, cause: :airline) == 1000

  always = Terms { exclusions: [Exclusion { scope: :category(:electronics) }] }
  expect paid_for(laptop, always, cause: each(:airline, :theft)) == 0
}

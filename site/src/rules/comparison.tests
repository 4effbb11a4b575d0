import time { Date }
import ./cover { Cover }
import ./plan { Belonging, Bill, Mishap }
import ./terms { Deductible, Limit, Terms }
import ./trip { Stop, Trip }

const ten_days = Plan {
  trip: Trip {
    departure: Date { year: 2027, month: 5, day: 1 },
    stops: [Stop { id: 1, place: :peru, nights: 9 }],
  },
  belongings: [
    Belonging { id: 1, name: "Coat", category: :clothing, cost: 300 },
    Belonging { id: 2, name: "Ring", category: :jewelry, cost: 9000 },
  ],
  mishaps: [
    Mishap { id: 1, title: "Coat stolen", cause: :theft, belonging_ids: [1, 1, 7] },
    Mishap {
      id: 2,
      title: "A fall",
      cause: :accident,
      belonging_ids: [1],
      bills: [Bill { category: :hospital, cost: 1000 }],
    },
  ],
}

fn offer(name: Str, daily_price: Amount, max_days: Size, deductible: Amount) -> Policy {
  Policy {
    name,
    pitch: "",
    base_price: 5,
    daily_price,
    cover: Cover { activities: :only([]), max_days },
    terms: Terms {
      limits: [Limit { scope: :section(:baggage), amount: 250 }],
      deductibles: [Deductible { section: :medical, amount: deductible }],
    },
  }
}

const offers: List<Policy> = [
  offer("Dear", 9, 10, 0),
  offer("Far too short", 1, 2, 0),
  offer("A day short", 1, 9, 0),
  offer("Cheap", 2, 10, 400),
]

test "every policy is either quoted or dropped" {
  quotes = quotes_for(offers, ten_days)
  expect quotes.map(it => "{it.policy.name} {it.price}") == ["Cheap 25.00", "Dear 95.00"]
  expect dropped_for(offers, ten_days).map(it => it.policy.name) == ["A day short", "Far too short"]
}

test "each mishap has the limits to itself, and counts a belonging once" {
  cheap = quotes_for(offers, ten_days)[0]
  expect cheap.settlements.map(it => (it.cost(), it.payout())) == [(300, 250), (1300, 850)]
  expect cheap.worst_loss() == 450
}

test "a loss of exactly the bearable amount is bearable" {
  quotes = quotes_for(offers, ten_days)
  expect shortlist(quotes, 450).map(it => it.policy.name) == ["Cheap", "Dear"]
  expect shortlist(quotes, 449.99).map(it => it.policy.name) == ["Dear"]
  expect shortlist(quotes, 49.99).is_empty()
}

test "with no mishaps, there's nothing to lose" {
  expect shortlist(quotes_for(offers, Plan { ..ten_days, mishaps: [] }), 0).size == 2
}

test "policies at the same price keep the order that they're offered in" {
  tied = [offer("Dear", 9, 10, 0), offer("Wren", 2, 10, 0), offer("Auk", 2, 10, 0)]
  expect shortlist(quotes_for(tied, ten_days), 50).map(it => it.policy.name)
    == ["Wren", "Auk", "Dear"]
}

test "the worst loss is the bad trip's only if that's larger than every single mishap's" {
  // The coat is gone before the fall, so the trip loses her $50 and $400, as the fall does alone.
  tied = quotes_for(offers, Plan { ..ten_days, ticked_ids: [1, 2] })[0]
  expect (tied.worst_loss(), tied.is_bad_trip_worst()) == (450, false)

  var twice = Plan { ..ten_days, ticked_ids: [1, 2] }
  twice.mishaps[0].bills.push(Bill { category: :dental, cost: 0.01 })
  quotes = quotes_for(offers, twice)
  expect (quotes[0].worst_loss(), quotes[0].is_bad_trip_worst()) == (450.01, true)
  expect shortlist(quotes, 450).map(it => it.policy.name) == ["Dear"]
}

import time { Date }
import ./catalog
import ./categories { Category }
import ./cover { Cover }
import ./plan { Belonging, Bill, Mishap }
import ./terms { Age, Cause, Count, Deductible, Limit, Terms }
import ./trip { Stop, Trip }

const ten_days = Plan {
  trip: Trip {
    departure: Date { year: 2027, month: 5, day: 1 },
    stops: [Stop { id: 1, place: :peru, nights: 9 }],
  },
  belongings: [
    Belonging { id: 1, name: "Coat", category: :clothing, cost: 300 },
    Belonging { id: 2, name: "Ring", category: :jewelry, cost: 9000 },
  ],
  mishaps: [
    Mishap { id: 1, title: "Coat stolen", cause: :theft, belonging_ids: [1, 1, 7] },
    Mishap {
      id: 2,
      title: "A fall",
      cause: :accident,
      belonging_ids: [1],
      bills: [Bill { category: :hospital, cost: 1000 }],
    },
  ],
}

fn offer(name: Str, daily_price: Amount, max_days: Size, deductible: Amount) -> Policy {
  Policy {
    name,
    pitch: "",
    base_price: 5,
    daily_price,
    cover: Cover { activities: :only([]), max_days },
    terms: Terms {
      limits: [Limit { scope: :section(:baggage), amount: 250 }],
      deductibles: [Deductible { section: :medical, amount: deductible }],
    },
  }
}

const offers: List<Policy> = [
  offer("Dear", 9, 10, 0),
  offer("Far too short", 1, 2, 0),
  offer("A day short", 1, 9, 0),
  offer("Cheap", 2, 10, 400),
]

test "every policy is either quoted or dropped" {
  quotes = quotes_for(offers, ten_days)
  expect quotes.map(it => "{it.policy.name} {it.price}") == ["Cheap 25.00", "Dear 95.00"]
  expect dropped_for(offers, ten_days).map(it => it.policy.name) == ["A day short", "Far too short"]
}

test "each mishap has the limits to itself, and counts a belonging once" {
  cheap = quotes_for(offers, ten_days)[0]
  expect cheap.settlements.map(it => (it.cost(), it.payout())) == [(300, 250), (1300, 850)]
  expect cheap.worst_loss() == 450
}

test "a loss of exactly the bearable amount is bearable" {
  quotes = quotes_for(offers, ten_days)
  expect shortlist(quotes, 450).map(it => it.policy.name) == ["Cheap", "Dear"]
  expect shortlist(quotes, 449.99).map(it => it.policy.name) == ["Dear"]
  expect shortlist(quotes, 49.99).is_empty()
}

test "with no mishaps, there's nothing to lose" {
  expect shortlist(quotes_for(offers, Plan { ..ten_days, mishaps: [] }), 0).size == 2
}

test "policies with the same price and worst loss keep the order that they're offered in" {
  tied = [offer("Dear", 9, 10, 0), offer("Wren", 2, 10, 0), offer("Auk", 2, 10, 0)]
  expect shortlist(quotes_for(tied, ten_days), 50).map(it => it.policy.name)
    == ["Wren", "Auk", "Dear"]
}

test "a tie in price goes to the smaller worst loss, which may be the bad trip's" {
  // Each fall loses her $400 with Wren and nothing with Auk, which loses her $550 of the ring.
  var wren = offer("Wren", 2, 10, 400), auk = offer("Auk", 2, 10, 0)
  (wren.terms.limits[0].amount, auk.terms.limits[0].amount) = (9000, 8450)
  bills: List<Bill> = [Bill { category: :hospital, cost: 1000 }]
  mishaps: List<Mishap> = [
    Mishap { id: 1, title: "A fall", cause: :accident, bills },
    Mishap { id: 2, title: "Another", cause: :accident, bills },
    Mishap { id: 3, title: "Ring stolen", cause: :theft, belonging_ids: [2] },
  ]
  offered = each([wren, auk], [auk, wren])
  apart = quotes_for(offered, Plan { ..ten_days, mishaps })
  expect apart.map(it => "{it.policy.name} {it.worst_loss()}") == ["Wren 400.00", "Auk 550.00"]
  together = quotes_for(offered, Plan { ..ten_days, mishaps, ticked_ids: [1, 2] })
  expect together.map(it => "{it.policy.name} {it.worst_loss()}") == ["Auk 550.00", "Wren 800.00"]
}

test "the worst loss is the bad trip's only if that's larger than every single mishap's" {
  // The coat is gone before the fall, so the trip loses her $50 and $400, as the fall does alone.
  tied = quotes_for(offers, Plan { ..ten_days, ticked_ids: [1, 2] })[0]
  expect (tied.worst_loss(), tied.is_bad_trip_worst()) == (450, false)

  var twice = Plan { ..ten_days, ticked_ids: [1, 2] }
  twice.mishaps[0].bills.push(Bill { category: :dental, cost: 0.01 })
  quotes = quotes_for(offers, twice)
  expect (quotes[0].worst_loss(), quotes[0].is_bad_trip_worst()) == (450.01, true)
  expect shortlist(quotes, 450).map(it => it.policy.name) == ["Dear"]
}

// The model enters each thing as a belonging of its own, and ticks them one at a time. A mishap
// takes those that have been lost least lately, so two share a thing only when they have to.
fn entered_one_by_one(plan: Plan) -> Plan {
  var apart = Plan { ..plan, belongings: [] }
  for edit mishap in apart.mishaps { (mishap.belonging_ids, mishap.lost_counts) = ([], Map()) }
  for thing in plan.belongings {
    first_id = apart.belongings.size
    for i in 0..thing.count {
      apart.belongings.push(Belonging { ..thing, id: first_id + i, count: 1 })
    }

    var next = 0
    for at, mishap in plan.mishaps {
      if not mishap.belonging_ids.has(thing.id) { continue }
      for _ in 0..(mishap.lost_counts.get(thing.id) else thing.count) {
        apart.mishaps[at].belonging_ids.push(first_id + next % thing.count)
        next += 1
      }
    }
  }

  apart
}

fn figures(quoted: Quote) -> List<(Usd, Usd)> {
  (quoted.settlements + (quoted.bad_trip?.claims else [])).map(it => (it.payout(), it.own_loss()))
}

type Price = Usd where 0 < it <= 2000
type Few = Count where it <= 6
type Choice = kept | all | number(Few)
type Things = List<(Category, Price, Age, Few, [Choice; 3])> where it.size <= 5

test "a plan with several of a thing has the figures of one with each entered by itself" (
  things: Things,
  causes: [Cause; 3],
) {
  var plan = Plan { trip: ten_days.trip, ticked_ids: [0, 1, 2] }
  for id, cause in causes { plan.mishaps.push(Mishap { id, title: "", cause }) }
  for id, (category, cost, age, count, choices) in things {
    plan.belongings.push(Belonging { id, name: "", category, cost, age, count })
    for at, choice in choices {
      if choice != :kept { plan.mishaps[at].belonging_ids.push(id) }
      if choice is :number(number) { plan.mishaps[at].lost_counts[id] = number }
    }
  }

  apart = entered_one_by_one(plan)
  for policy in catalog.policies {
    expect figures(quote(policy, plan)) == figures(quote(policy, apart))
  }
}

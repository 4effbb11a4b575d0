import ./catalog { policies }
import ./categories { Category, Section }
import ./helpers { loss }
import ./line { Line, Step }
import ./money { Cost }
import ./plan { Mishap }
import ./terms { Age, Cause, Count, Deductible, Exclusion, Loss }

fn incident_of(losses: [Loss], cause: Cause = :theft) -> Incident {
  Incident { mishap: Mishap { id: 0, title: "", cause }, losses, gone: [] }
}

fn payouts(under: Terms, incidents: [Incident]) -> List<Usd> {
  settle_trip(under, incidents).claims.map(it => it.payout())
}

test "a limit is used up by what's paid after the deductible, which is taken from each claim" {
  scope: Scope = each(:category(:cameras), :group(:valuables), :section(:baggage))
  under = Terms {
    limits: [Limit { scope, amount: 1000 }],
    deductibles: [Deductible { section: :baggage, amount: 100 }],
  }

  camera = incident_of([loss(:cameras, 600)])
  expect payouts(under, [camera, camera, camera, camera]) == [500, 400, 0, 0]
  expect settle_trip(under, [camera, camera]).left.limits
    == [Limit { scope, amount: 100, used: 900 }]
}

test "only the things inside a limit use it up, each less its own share of the deductible" {
  under = Terms {
    limits: [Limit { scope: :category(:dental), amount: 500 }],
    deductibles: [Deductible { section: :medical, amount: 100 }],
  }

  // The teeth bear a fifth of the first deductible, so they use $180 and leave $320.
  fall = incident_of([loss(:dental, 200), loss(:hospital, 800)])
  expect payouts(under, [fall, incident_of([loss(:dental, 900)])]) == [900, 220]
}

test "item caps start afresh, and each claim has its own cause" {
  under = Terms {
    exclusions: [Exclusion { scope: :section(:baggage), cause: :unattended }],
    item_caps: [Limit { scope: :section(:baggage), amount: 300 }],
    limits: [Limit { scope: :section(:baggage), amount: 700 }],
  }

  coat = [loss(:clothing, 500)]
  stolen = incident_of(coat)
  expect payouts(under, [incident_of(coat, cause: :unattended), stolen, incident_of([]), stolen])
    == [0, 300, 0, 300]
}

// The model keeps a purse for each limit, and takes every thing's payout out of the purses around
// it. A claim is then settled as if the policy's limits were what's in the purses.
fn model_payouts(under: Terms, incidents: [Incident]) -> List<Usd> {
  var purses = under.limits, paid = List<Usd>()
  for incident in incidents {
    settled = settle(Terms { ..under, limits: purses }, incident.mishap.cause, incident.losses)
    for line in settled.lines {
      paid.push(line.paid)
      for edit purse in purses {
        if purse.scope.has(line.loss.category) { purse.amount -= line.paid }
      }
    }
  }

  paid
}

fn expect_as_modeled(under: Terms, incidents: [Incident]) {
  settled = settle_trip(under, incidents)
  expect settled.whole.lines.map(line => line.paid) == model_payouts(under, incidents)
  for limit in under.limits {
    expect total_in(settled.whole.lines, limit.scope) <= limit.amount
  }

  // A later claim never changes an earlier one.
  for count in 0..incidents.size {
    expect settle_trip(under, incidents[..count]).claims == settled.claims[..count]
  }
}

type Price = Usd where 0 < it <= 3000
type Things = List<(Category, Price, Age)> where it.size <= 8
type Troubles = List<(Cause, Things)> where it.size <= 5

test "each thing's payout matches the model, under any limits and under the policies on offer" (
  troubles: Troubles,
  limits: List<(Scope, Price)>,
  deductibles: List<(Section, Price)>,
) {
  incidents = troubles.map(((cause, things)) => {
    incident_of(
      things.map(((category, cost, age)) => Loss { ..loss(category, cost), age }),
      cause: cause,
    )
  })

  under = Terms {
    limits: limits.map(((scope, amount)) => Limit { scope, amount }),
    deductibles: deductibles.map(((section, amount)) => Deductible { section, amount }),
  }

  expect_as_modeled(under, incidents)
  for policy in policies { expect_as_modeled(policy.terms, incidents) }
}

// Generated trips seldom use up every limit.
test "each thing's payout matches the model when everything is lost again and again" {
  cost: Cost = each(0.01, 133.33, 2999.99, 1_000_000)
  incidents =
    Cause.all.map(cause => incident_of(Category.all.map(it => loss(it, cost)), cause: cause))
  for policy in policies { expect_as_modeled(policy.terms, incidents) }
}

fn figures(lines: [Line]) -> List<Usd> {
  Step.all.map(step => lines.sum(it => it.cut_at(step))) + [lines.sum(it => it.paid)]
}

// The first claim has fresh limits, so it stands for a mishap by itself too.
fn expect_as_if_apart(under: Terms, incidents: [Incident]) {
  together = settle_trip(under, incidents)
  apart = settle_trip(under, incidents.map(incident => Incident {
    ..incident,
    losses: incident.losses.flat_map(it => List.filled(it.count, Loss { ..it, count: 1 })),
  }))

  expect together.left_for == apart.left_for and together.left == apart.left
  var from = 0
  for line in together.whole.lines {
    expect figures([line]) == figures(apart.whole.lines[from..from + line.loss.count])
    from += line.loss.count
  }
}

type Heaps = List<(Category, Price, Age, Count)> where it.size <= 5
type HeapTroubles = List<(Cause, Heaps)> where it.size <= 3

test "several of a thing are cut and paid, to the cent, as they would be one by one" (
  troubles: HeapTroubles,
  limits: List<(Scope, Price)>,
  deductibles: List<(Section, Price)>,
) {
  incidents = troubles.map(((cause, heaps)) => {
    incident_of(
      heaps.map(((category, cost, age, count)) => Loss { ..loss(category, cost), age, count }),
      cause: cause,
    )
  })

  under = Terms {
    limits: limits.map(((scope, amount)) => Limit { scope, amount }),
    deductibles: deductibles.map(((section, amount)) => Deductible { section, amount }),
  }

  expect_as_if_apart(under, incidents)
  for policy in policies { expect_as_if_apart(policy.terms, incidents) }
}

test "several of everything are paid as they would be one by one, when lost again and again" {
  cost: Cost = each(0.01, 19.99, 833.33, 1_000_000)
  losses = Category.all.map(it => Loss { ..loss(it, cost), age: 1, count: 7 })
  incidents = Cause.all.map(cause => incident_of(losses, cause: cause))
  for policy in policies { expect_as_if_apart(policy.terms, incidents) }
}

import ./catalog { policies }
import ./categories { Category, Group, Section }
import ./helpers { loss }
import ./money { Cost }
import ./terms { Age, Count, Depreciation, Exclusion }

fn paid_each(under: Terms, losses: [Loss]) -> List<Usd> {
  settle(under, :theft, losses).lines.map(line => line.paid)
}

test "a stolen bag goes through every step in order" {
  small_print = Terms {
    exclusions: [Exclusion { scope: :category(:cash) }],
    depreciation: Depreciation { gadgets: 10, at_most: 50 },
    item_caps: [Limit { scope: :section(:baggage), amount: 500 }],
    // They're listed from the outside in, which mustn't matter.
    limits: [
      Limit { scope: :section(:baggage), amount: 1000 },
      Limit { scope: :group(:valuables), amount: 900 },
      Limit { scope: :category(:electronics), amount: 600 },
    ],
    deductibles: [Deductible { section: :baggage, amount: 100 }],
  }

  bag = [
    Loss { ..loss(:electronics, 1000), age: 2 },
    loss(:electronics, 300),
    loss(:cameras, 400),
    loss(:clothing, 300),
    loss(:cash, 50),
  ]

  settled = settle(small_print, :theft, bag)
  expect Step.all.map(step => settled.cut_at(step)) == [50, 200, 300, 200, 100, 200, 100]
  expect (settled.cost(), settled.payout(), settled.own_loss()) == (2050, 900, 1150)
}

test "a shared cap is split in proportion, and leaves other things alone" {
  shared = Terms { limits: [Limit { scope: :group(:valuables), amount: 400 }] }
  losses = [loss(:cameras, 600), loss(:clothing, 900), loss(:jewelry, 200)]
  expect paid_each(shared, losses) == [300, 900, 100]
}

test "no cent is lost when a cap doesn't divide evenly" {
  shared = Terms { limits: [Limit { scope: :category(:cameras), amount: 100 }] }
  expect paid_each(shared, List.filled(3, loss(:cameras, 100))) == [33.34, 33.33, 33.33]
}

test "a deductible is taken once, from its own section, and can't make her owe money" {
  under = Terms { deductibles: [Deductible { section: :baggage, amount: 100 }] }
  expect paid_each(under, [loss(:clothing, 300), loss(:cash, 100), loss(:dental, 80)])
    == [225, 75, 80]
  expect paid_each(under, [loss(:clothing, 60), loss(:dental, 80)]) == [0, 80]
  expect paid_each(under, []).is_empty()
}

test "thousands of the dearest things don't overflow" {
  under = Terms { limits: [Limit { scope: :section(:baggage), amount: 500 }] }
  dearest = Loss { ..loss(:jewelry, 1_000_000), count: each(1, 99) }
  expect settle(under, :theft, List.filled(5000, dearest)).payout() == 500
}

test "each of several is depreciated, rounded and capped by itself" {
  under = Terms {
    depreciation: Depreciation { others: 15, at_most: 50 },
    item_caps: [Limit { scope: :section(:baggage), amount: 100 }],
  }

  // 15% of $19.99 is $2.9985, so each sock loses $2.99, and seven lose $20.93 and not $20.98.
  socks = Loss { ..loss(:clothing, 19.99), age: 1, count: 7 }
  coats = Loss { ..loss(:clothing, 200), age: 1, count: 3 }
  lines = settle(under, :theft, [socks, coats]).lines
  expect lines.map(it => (it.cut_at(:depreciation), it.cut_at(:item_caps), it.paid))
    == [(20.93, 0, 119), (90, 210, 300)]
}

// The model works out what's left of a claim after each step, box by box. It never shares out a
// cut, and calls none of the code that it checks.
fn model_left_after(last: Step, under: Terms, cause: Cause, losses: [Loss]) -> Usd {
  Section.all.sum(section => {
    categories = Category.all.filter(it => it.section == section)
    loose = categories
      .filter(it => it.group is none)
      .sum(it => model_category(last, under, cause, losses, it))
    grouped = Group.all.sum(group => {
      inside = categories
        .filter(it => it.group == group)
        .sum(it => model_category(last, under, cause, losses, it))
      if reaches(last, :shared_caps) {
        model_cap(under.limits, :group(group), inside)
      } else {
        inside
      }
    })

    if not reaches(last, :headline_limits) { return loose + grouped }
    capped = model_cap(under.limits, :section(section), loose + grouped)
    if not reaches(last, :deductibles) { return capped }
    max(capped - under.deductibles.filter(it => it.section == section).sum(it => it.amount), 0)
  })
}

fn reaches(last: Step, step: Step) -> Bool { Int(step) <= Int(last) }

fn model_category(
  last: Step,
  under: Terms,
  cause: Cause,
  losses: [Loss],
  category: Category,
) -> Usd {
  var alone: Usd = 0
  for thing in losses.filter(it => it.category == category) {
    for _ in 0..thing.count { alone += model_thing(last, under, cause, thing) }
  }

  if reaches(last, :category_caps) {
    model_cap(under.limits, :category(category), alone)
  } else {
    alone
  }
}

fn model_thing(last: Step, under: Terms, cause: Cause, thing: Loss) -> Usd {
  boxes = boxes_around(thing.category)
  for exclusion in under.exclusions {
    if boxes.has(exclusion.scope) and (exclusion.cause else cause) == cause { return 0 }
  }

  if not reaches(last, :depreciation) { return thing.cost }
  var left = model_value(under.depreciation, thing)
  if not reaches(last, :item_caps) { return left }
  for box in boxes { left = model_cap(under.item_caps, box, left) }
  left
}

fn boxes_around(category: Category) -> List<Scope> {
  var boxes: List<Scope> = [:category(category), :section(category.section)]
  if category.group is some(group) { boxes.push(:group(group)) }
  boxes
}

fn model_value(wear: Depreciation, thing: Loss) -> Usd {
  var percent_lost = 0
  for _ in 0..thing.age {
    if thing.category is :electronics | :cameras { percent_lost += wear.gadgets }
    if thing.category is :clothing | :sports_gear | :other_things { percent_lost += wear.others }
  }

  if percent_lost > wear.at_most { percent_lost = wear.at_most }
  thing.cost.mul_div(100 - percent_lost, 100, :ceiling) else panic("a cost is never that large")
}

fn model_cap(caps: [Limit], scope: Scope, amount: Usd) -> Usd {
  var capped = amount
  for cap in caps {
    if cap.scope == scope and cap.amount < capped { capped = cap.amount }
  }

  capped
}

// Each step has to leave what the model says, whichever way round the losses are listed.
fn expect_as_modeled(under: Terms, cause: Cause, losses: [Loss]) {
  expected = Step.all.map(step => model_left_after(step, under, cause, losses))
  for settled in [settle(under, cause, losses), settle(under, cause, losses.reversed())] {
    left = Step.all.map(last => {
      settled.cost() - Step.all.filter(it => reaches(last, it)).sum(it => settled.cut_at(it))
    })

    expect left == expected
    expect settled.payout() == expected.last()
  }
}

// These are about the size of the generated costs, so that limits are often reached.
type Small = Usd where 0 < it <= 500
type Price = Usd where 0 < it <= 20_000

type Few = Count where it <= 3

test "each step matches the model, under any terms" (
  cause: Cause,
  things: List<(Category, Small, Age, Few)>,
  exclusions: List<Exclusion>,
  depreciation: Depreciation,
  item_caps: List<(Scope, Small)>,
  limits: List<(Scope, Small)>,
  deductibles: List<(Section, Small)>,
) {
  losses = things.map(((category, cost, age, count)) => Loss { ..loss(category, cost), age, count })
  under = Terms {
    exclusions,
    depreciation,
    item_caps: item_caps.map(((scope, amount)) => Limit { scope, amount }),
    limits: limits.map(((scope, amount)) => Limit { scope, amount }),
    deductibles: deductibles.map(((section, amount)) => Deductible { section, amount }),
  }

  expect_as_modeled(under, cause, losses)

  // The earlier steps often leave too little to reach a limit, so it's tried without them too.
  expect_as_modeled(Terms { limits: under.limits, deductibles: under.deductibles }, cause, losses)
}

test "each step matches the model, under the policies on offer" (
  cause: Cause,
  things: List<(Category, Price, Age, Few)>,
) {
  losses = things.map(((category, cost, age, count)) => Loss { ..loss(category, cost), age, count })
  for policy in policies { expect_as_modeled(policy.terms, cause, losses) }
}

// Generated claims seldom fill every box at once.
test "each step matches the model when several of everything are lost" {
  cost: Cost = each(0.01, 133.33, 2999.99, 1_000_000)
  losses = Category.all.flat_map(it => [0, 1, 3, 99].map(age => Loss { ..loss(it, cost), age }))
  for policy in policies {
    for cause in Cause.all { expect_as_modeled(policy.terms, cause, losses) }
  }
}

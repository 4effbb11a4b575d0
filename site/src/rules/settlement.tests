import ./categories { Category, Group, Section }
import ./money { Cost }

fn loss(category: Category, cost: Cost) -> Loss { Loss { name: "", category, cost } }

fn paid_each(under: Terms, losses: [Loss]) -> List<Usd> {
  settle(under, :theft, losses).lines.map(line => line.paid)
}

test "a stolen bag goes through every step in order" {
  small_print = Terms {
    exclusions: [terms.Exclusion { scope: :category(:cash) }],
    depreciation: terms.Depreciation { gadgets: 10, at_most: 50 },
    item_caps: [Limit { scope: :section(:baggage), amount: 500 }],
    // They're listed from the outside in, which mustn't matter.
    limits: [
      Limit { scope: :section(:baggage), amount: 1000 },
      Limit { scope: :group(:valuables), amount: 900 },
      Limit { scope: :category(:electronics), amount: 600 },
    ],
    deductibles: [Deductible { section: :baggage, amount: 100 }],
  }

  bag = [
    Loss { ..loss(:electronics, 1000), age: 2 },
    loss(:electronics, 300),
    loss(:cameras, 400),
    loss(:clothing, 300),
    loss(:cash, 50),
  ]

  settled = settle(small_print, :theft, bag)
  expect Step.all.map(step => settled.cut_at(step)) == [50, 200, 300, 200, 100, 200, 100]
  expect (settled.cost(), settled.payout(), settled.own_loss()) == (2050, 900, 1150)
}

test "a shared cap is split in proportion, and leaves other things alone" {
  shared = Terms { limits: [Limit { scope: :group(:valuables), amount: 400 }] }
  losses = [loss(:cameras, 600), loss(:clothing, 900), loss(:jewelry, 200)]
  expect paid_each(shared, losses) == [300, 900, 100]
}

test "no cent is lost when a cap doesn't divide evenly" {
  shared = Terms { limits: [Limit { scope: :category(:cameras), amount: 100 }] }
  expect paid_each(shared, List.filled(3, loss(:cameras, 100))) == [33.34, 33.33, 33.33]
}

test "a deductible is taken once, from its own section, and can't make her owe money" {
  under = Terms { deductibles: [Deductible { section: :baggage, amount: 100 }] }
  expect paid_each(under, [loss(:clothing, 300), loss(:cash, 100), loss(:dental, 80)])
    == [225, 75, 80]
  expect paid_each(under, [loss(:clothing, 60), loss(:dental, 80)]) == [0, 80]
  expect paid_each(under, []).is_empty()
}

test "thousands of the dearest things don't overflow" {
  under = Terms { limits: [Limit { scope: :section(:baggage), amount: 500 }] }
  expect settle(under, :theft, List.filled(5000, loss(:jewelry, 1_000_000))).payout() == 500
}

// The model below works out just the total, box by box, and never shares out a cut.
fn model_payout(under: Terms, cause: Cause, losses: [Loss]) -> Usd {
  Section.all.sum(section => {
    categories = Category.all.filter(it => it.section == section)
    loose =
      categories.filter(it => it.group is none).sum(it => model_category(under, cause, losses, it))
    grouped = Group.all.sum(group => {
      inside = categories.filter(it => it.group == group)
      model_cap(under, :group(group), inside.sum(it => model_category(under, cause, losses, it)))
    })

    deducted = under.deductibles.filter(it => it.section == section).sum(it => it.amount)
    max(model_cap(under, :section(section), loose + grouped) - deducted, 0)
  })
}

fn model_category(under: Terms, cause: Cause, losses: [Loss], category: Category) -> Usd {
  alone = losses.filter(it => it.category == category).sum(it => Line.assess(under, cause, it).paid)
  model_cap(under, :category(category), alone)
}

fn model_cap(under: Terms, scope: Scope, amount: Usd) -> Usd {
  var capped = amount
  for limit in under.limits {
    if limit.scope == scope and limit.amount < capped { capped = limit.amount }
  }

  capped
}

// These are about the size of the generated costs, so that limits are often reached.
type Small = Usd where 0 < it <= 500

test "the payout matches the model, in any order of the losses" (
  things: List<(Category, Small)>,
  limits: List<(Scope, Small)>,
  deductibles: List<(Section, Small)>,
) {
  losses = things.map(((category, cost)) => loss(category, cost))
  under = Terms {
    limits: limits.map(((scope, amount)) => Limit { scope, amount }),
    deductibles: deductibles.map(((section, amount)) => Deductible { section, amount }),
  }

  expected = model_payout(under, :theft, losses)
  expect settle(under, :theft, losses).payout() == expected
  expect settle(under, :theft, losses.reversed()).payout() == expected
}

// The policies on offer. All of them are made up, and named after birds.
import ./activities { Activity }
import ./categories { Category, Group, Section }
import ./cover { Cover }
import ./money { Amount }
import ./places { Region }
import ./policy { Policy }
import ./terms { Deductible, Depreciation, Exclusion, Limit, Terms }

pub const policies: List<Policy> = [
  sparrow, swift, magpie, heron, kestrel, albatross, tern, condor,
  goldfinch, ptarmigan, stork, dove,
]

const inhabited = Region.all.filter(region => region != :antarctica)
const gentle_sports: List<Activity> = [:hiking, :cycling]
const holiday_sports: List<Activity> = gentle_sports + [:surfing, :rafting, :skiing, :diving]

const unattended_bags = Exclusion { scope: :section(:baggage), cause: :unattended }
const checked_valuables = Exclusion { scope: :group(:valuables), cause: :airline }
const checked_cash = Exclusion { scope: :category(:cash), cause: :airline }
const old_illness = Exclusion { scope: :section(:medical), cause: :old_condition }
const old_illness_delays = Exclusion { scope: :section(:disruption), cause: :old_condition }
const strikes = Exclusion { scope: :section(:disruption), cause: :strike }

const usual_exclusions: List<Exclusion> = [
  unattended_bags,
  checked_valuables,
  checked_cash,
  old_illness,
  old_illness_delays,
]

fn category(scope: Category, amount: Amount) -> Limit { Limit { scope: :category(scope), amount } }

fn group(scope: Group, amount: Amount) -> Limit { Limit { scope: :group(scope), amount } }

fn section(scope: Section, amount: Amount) -> Limit { Limit { scope: :section(scope), amount } }

fn deductibles(baggage: Amount, medical: Amount, disruption: Amount) -> List<Deductible> {
  all = [
    Deductible { section: :baggage, amount: baggage },
    Deductible { section: :medical, amount: medical },
    Deductible { section: :disruption, amount: disruption },
  ]

  all.filter(it => it.amount > 0)
}

const sparrow = Policy {
  name: "Sparrow Saver",
  pitch: "The least you can pay and still say you're insured.",
  base_price: 9,
  daily_price: 1.6,
  cover: Cover {
    regions: inhabited,
    except_places: [:cuba],
    activities: :only(holiday_sports),
    max_days: 31,
  },
  terms: Terms {
    exclusions: usual_exclusions + [strikes, Exclusion { scope: :category(:cash) }],
    depreciation: Depreciation { gadgets: 25, others: 20, at_most: 80 },
    item_caps: [section(:baggage, 200)],
    limits: [
      section(:baggage, 1000), group(:valuables, 300), category(:documents, 100),
      section(:medical, 25_000), category(:dental, 200), category(:rescue, 2000),
      section(:disruption, 1000), group(:extra_travel, 300),
    ],
    deductibles: deductibles(150, 500, 100),
  },
}

const swift = Policy {
  name: "Swift Backpacker",
  pitch: "For long trips with a light pack.",
  base_price: 14,
  daily_price: 2.5,
  cover: Cover {
    regions: inhabited,
    activities: :only(holiday_sports + [:scooter, :trekking]),
    max_days: 365,
  },
  terms: Terms {
    exclusions: usual_exclusions,
    depreciation: Depreciation { gadgets: 20, others: 15, at_most: 70 },
    item_caps: [section(:baggage, 400)],
    limits: [
      section(:baggage, 1500), group(:valuables, 700), group(:wallet, 250), category(:cash, 150),
      section(:medical, 100_000), category(:dental, 300), category(:rescue, 25_000),
      section(:disruption, 1500), category(:lodging, 150),
    ],
    deductibles: deductibles(100, 250, 100),
  },
}

const magpie = Policy {
  name: "Magpie Gadget",
  pitch: "Made for people who carry shiny things.",
  base_price: 32,
  daily_price: 3.5,
  cover: Cover { regions: inhabited, activities: :only(holiday_sports), max_days: 60 },
  terms: Terms {
    exclusions: [checked_cash, old_illness, old_illness_delays, strikes],
    depreciation: Depreciation { gadgets: 5, others: 15, at_most: 50 },
    item_caps: [group(:valuables, 1500), category(:sports_gear, 300)],
    limits: [
      section(:baggage, 4500), group(:valuables, 4000), category(:cameras, 2500),
      category(:jewelry, 500), category(:cash, 100), section(:medical, 50_000),
      category(:dental, 250), category(:rescue, 3500), section(:disruption, 1000),
      group(:extra_travel, 500),
    ],
    deductibles: deductibles(75, 250, 50),
  },
}

const heron = Policy {
  name: "Heron Classic",
  pitch: "A sensible all-rounder.",
  base_price: 24,
  daily_price: 3.25,
  cover: Cover {
    regions: inhabited,
    except_places: [:cuba, :nepal],
    activities: :only(holiday_sports + [:scooter]),
    max_days: 90,
  },
  terms: Terms {
    exclusions: usual_exclusions,
    depreciation: Depreciation { gadgets: 15, others: 10, at_most: 60 },
    item_caps: [section(:baggage, 750)],
    limits: [
      section(:baggage, 3000), group(:valuables, 1500), category(:cameras, 1200),
      group(:wallet, 400), category(:cash, 250),
      section(:medical, 250_000), category(:dental, 750),
      section(:disruption, 5000), group(:extra_travel, 1000), category(:lodging, 300),
    ],
    deductibles: deductibles(100, 100, 50),
  },
}

const kestrel = Policy {
  name: "Kestrel Adventure",
  pitch: "Any sport you like, and a helicopter to fetch you.",
  base_price: 38,
  daily_price: 5,
  cover: Cover { regions: inhabited, activities: :anything, max_days: 180 },
  terms: Terms {
    exclusions: [unattended_bags, checked_cash, old_illness, old_illness_delays],
    depreciation: Depreciation { gadgets: 10, others: 5, at_most: 40 },
    item_caps: [group(:valuables, 1200), section(:baggage, 1500)],
    limits: [
      section(:baggage, 4000), group(:valuables, 2400), category(:cameras, 1800),
      category(:sports_gear, 2500), category(:cash, 200),
      section(:medical, 500_000), category(:dental, 1500),
      section(:disruption, 4000), category(:lodging, 500),
    ],
    deductibles: deductibles(100, 0, 50),
  },
}

const albatross = Policy {
  name: "Albatross Platinum",
  pitch: "The biggest numbers in the business.",
  base_price: 49,
  daily_price: 6.25,
  cover: Cover { activities: :only(holiday_sports), max_days: 120 },
  terms: Terms {
    exclusions: usual_exclusions,
    depreciation: Depreciation { gadgets: 25, others: 20, at_most: 75 },
    item_caps: [section(:baggage, 300)],
    limits: [
      section(:baggage, 10_000), group(:valuables, 600), category(:cameras, 400),
      group(:wallet, 200),
      section(:medical, 5_000_000), category(:dental, 300),
      section(:disruption, 25_000), group(:extra_travel, 400), category(:lodging, 200),
    ],
    deductibles: deductibles(250, 250, 100),
  },
}

const tern = Policy {
  name: "Tern Pole to Pole",
  pitch: "Anywhere on Earth, for up to a year.",
  base_price: 60,
  daily_price: 6.5,
  cover: Cover {
    activities: :only(holiday_sports + [:scooter, :trekking, :climbing]),
    max_days: 366,
  },
  terms: Terms {
    exclusions: [unattended_bags, checked_cash, old_illness],
    depreciation: Depreciation { gadgets: 10, others: 10, at_most: 30 },
    item_caps: [section(:baggage, 1400)],
    limits: [
      section(:baggage, 3200), group(:valuables, 3000), category(:cash, 250),
      section(:medical, 1_000_000), category(:dental, 1000),
      section(:disruption, 15_000), group(:extra_travel, 2000),
    ],
    deductibles: deductibles(50, 100, 0),
  },
}

const condor = Policy {
  name: "Condor Complete",
  pitch: "New for old, and hardly any small print.",
  base_price: 85,
  daily_price: 9.5,
  cover: Cover { activities: :anything, max_days: 45 },
  terms: Terms {
    exclusions: [checked_cash],
    item_caps: [section(:baggage, 2500)],
    limits: [
      section(:baggage, 6000), group(:valuables, 5000), category(:cameras, 2500),
      category(:cash, 250), section(:medical, 1_000_000), group(:treatment, 500_000),
      category(:dental, 2000), section(:disruption, 10_000),
    ],
    deductibles: deductibles(50, 0, 0),
  },
}

const goldfinch = Policy {
  name: "Goldfinch Card",
  pitch: "Comes free with the credit card.",
  base_price: 0,
  daily_price: 0,
  cover: Cover { regions: inhabited, activities: :only(holiday_sports), max_days: 15 },
  terms: Terms {
    exclusions: usual_exclusions + [strikes],
    depreciation: Depreciation { gadgets: 20, others: 15, at_most: 70 },
    item_caps: [section(:baggage, 500)],
    limits: [
      section(:baggage, 2000), group(:valuables, 500), group(:wallet, 150),
      section(:medical, 10_000), group(:treatment, 5000), category(:dental, 500),
      section(:disruption, 1500), group(:extra_travel, 500),
    ],
    deductibles: deductibles(50, 50, 0),
  },
}

const ptarmigan = Policy {
  name: "Ptarmigan Winter",
  pitch: "Snow or winter sun, from November through March.",
  base_price: 22,
  daily_price: 3.75,
  cover: Cover {
    regions: inhabited,
    activities: :only(holiday_sports + [:climbing]),
    max_days: 45,
    months: [11, 12, 1, 2, 3],
  },
  terms: Terms {
    exclusions: [unattended_bags, checked_cash, old_illness],
    depreciation: Depreciation { gadgets: 10, others: 5, at_most: 40 },
    item_caps: [section(:baggage, 1250)],
    limits: [
      section(:baggage, 4000), group(:valuables, 2750), category(:cash, 300),
      section(:medical, 500_000), category(:dental, 1200),
      section(:disruption, 5000), group(:extra_travel, 1500),
    ],
    deductibles: deductibles(75, 50, 0),
  },
}

const stork = Policy {
  name: "Stork Europe",
  pitch: "Generous, so long as you stay in Europe.",
  base_price: 12,
  daily_price: 2.25,
  cover: Cover {
    regions: [:europe],
    activities: :only(holiday_sports + [:scooter, :climbing]),
    max_days: 90,
  },
  terms: Terms {
    exclusions: usual_exclusions,
    depreciation: Depreciation { gadgets: 10, others: 10, at_most: 50 },
    item_caps: [section(:baggage, 1000)],
    limits: [
      section(:baggage, 3500), group(:valuables, 2000), category(:cash, 300),
      section(:medical, 1_000_000), category(:dental, 600),
      section(:disruption, 4000), category(:lodging, 400),
    ],
    deductibles: deductibles(60, 60, 60),
  },
}

const dove = Policy {
  name: "Dove City Break",
  pitch: "For museums and long lunches.",
  base_price: 8,
  daily_price: 2,
  cover: Cover { regions: inhabited, activities: :only(gentle_sports), max_days: 21 },
  terms: Terms {
    exclusions: usual_exclusions + [Exclusion { scope: :category(:sports_gear) }],
    depreciation: Depreciation { gadgets: 15, others: 10, at_most: 50 },
    item_caps: [section(:baggage, 800)],
    limits: [
      section(:baggage, 2500), group(:valuables, 1600), group(:wallet, 500),
      section(:medical, 100_000), category(:dental, 400), category(:rescue, 10_000),
      section(:disruption, 3000),
    ],
    deductibles: deductibles(50, 100, 50),
  },
}

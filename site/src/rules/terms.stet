// A policy's small print, and what it allows for one thing taken by itself.
import ./categories { Category, Scope, Section, lies_in }
import ./money { Amount, Cost, Usd }

pub const max_age = 99
pub const max_count = 99

pub table Cause | label: Str {
  theft         | "Stolen from me or my room"
  unattended    | "Stolen while left unattended"
  airline       | "Lost by an airline"
  accident      | "An accident"
  illness       | "A new illness"
  old_condition | "A condition I already had"
  weather       | "Bad weather"
  strike        | "A strike"
}

pub type Age = Int where 0 <= it <= max_age, "Enter from 0 to 99 whole years."
pub type Count = Int where 1 <= it <= max_count
pub type Percent = Int where 0 <= it <= 100

// Something that she loses or has to pay for in a mishap, or several that are alike. The cost and
// the age are for each one. A bill has no age.
pub data Loss { name: Text, category: Category, cost: Cost, age: Age = 0, count: Count = 1 }

pub fn Loss.total(self) -> Amount { @cost * @count }

// An exclusion with no cause applies whatever happened.
pub data Exclusion { scope: Scope, cause: Cause? = none }
pub data Deductible { section: Section, amount: Amount }

// A claim can get up to the amount. On a bad trip, `used` is the rest of the full limit, which
// earlier claims have had.
pub data Limit { scope: Scope, amount: Amount, used: Amount = 0 }

// The value that belongings lose for each whole year of their age, and the most they can lose.
pub data Depreciation { gadgets: Percent = 0, others: Percent = 0, at_most: Percent = 0 }

pub data Terms {
  exclusions: List<Exclusion> = [],
  depreciation: Depreciation = Depreciation {},
  // Each of these holds for every single thing in its scope.
  item_caps: List<Limit> = [],
  // Each of these holds for the total of all the things in its scope.
  limits: List<Limit> = [],
  deductibles: List<Deductible> = [],
}

// The next three are the terms as the policy's sheet words them. They call none of the code below.
pub spec fn rules_out(exclusion: Exclusion, cause: Cause, category: Category) -> Bool {
  match exclusion.cause {
    some(named) => named == cause and lies_in(category, exclusion.scope)
    none => lies_in(category, exclusion.scope)
  }
}

pub spec fn percent_lost(wear: Depreciation, loss: Loss) -> Int {
  yearly = match loss.category {
    :electronics | :cameras => wear.gadgets
    :clothing | :sports_gear | :other_things => wear.others
    :jewelry | :cash | :documents => 0
    :hospital | :dental | :rescue | :tickets | :lodging | :bookings => 0
  }

  if yearly * loss.age > wear.at_most { wear.at_most } else { yearly * loss.age }
}

// It's for each one, and is rounded up to a whole cent.
pub spec fn depreciated_value(wear: Depreciation, loss: Loss) -> Usd {
  Usd.units((loss.cost.units * (100 - percent_lost(wear, loss))).ceil_div(100))
}

pub fn Exclusion.applies_to(self, cause: Cause, category: Category) -> Bool {
  claim result == rules_out(self, cause, category)

  @scope.has(category) and (@cause is none or @cause == cause)
}

pub fn Depreciation.yearly_rate(self, category: Category) -> Percent {
  match category {
    :electronics | :cameras => @gadgets
    :sports_gear | :clothing | :other_things => @others
    else => 0
  }
}

pub fn Depreciation.percent_off(self, loss: Loss) -> Percent {
  claim result == percent_lost(self, loss)

  min(@yearly_rate(loss.category) * loss.age, @at_most)
}

// It's for each one. A fraction of a cent is rounded in the traveler's favor.
pub fn Depreciation.amount_off(self, loss: Loss) -> Amount {
  claim 0 <= loss.cost.units * @percent_off(loss) - result.units * 100 < 100
  claim result <= loss.cost
  claim loss.cost - result == depreciated_value(self, loss)

  Usd.units(loss.cost.units * @percent_off(loss) / 100)
}

pub fn Terms.tightest_item_cap(self, category: Category) -> Limit? {
  claim if result is some(tightest) {
    @item_caps.has(tightest) and lies_in(category, tightest.scope)
  }

  claim every cap in @item_caps {
    if lies_in(category, cap.scope) { result is some(tightest) and tightest.amount <= cap.amount }
  }

  @item_caps.filter(cap => cap.scope.has(category)).min_by(cap => cap.amount)
}

pub fn Terms.limit_on(self, scope: Scope) -> Amount? {
  @limits.first_where(limit => limit.scope == scope)?.amount
}

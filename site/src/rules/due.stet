// What a policy owes for a mishap, worked out box by box from the inside. This is what the claims
// hold a settlement to, so it calls none of the code that settles one.
import ./categories { Category, Group, Scope, Section, lies_in }
import ./money { Usd }
import ./terms { Cause, Deductible, Limit, Loss, Terms, depreciated_value, rules_out }

// An amount, brought down to the lowest of some caps.
pub spec fn capped(amount: Usd, caps: [Limit]) -> Usd {
  claim result <= amount and every cap in caps { result <= cap.amount }
  claim result == amount or any cap in caps { result == cap.amount }

  last = caps.last() else return amount
  min(capped(amount, caps[..caps.size - 1]), last.amount)
}

pub spec fn limited(amount: Usd, limits: [Limit], scope: Scope) -> Usd {
  capped(amount, limits.filter(limit => limit.scope == scope))
}

pub spec fn deducted(amount: Usd, deductibles: [Deductible], section: Section) -> Usd {
  max(amount - deductibles.sum(it => if it.section == section { it.amount } else { 0 }), 0)
}

// For one loss, before it has to share any limit with others. Each thing in it is taken by itself.
pub spec fn due_alone(terms: Terms, cause: Cause, loss: Loss) -> Usd {
  if terms.exclusions.any(it => rules_out(it, cause, loss.category)) { return 0 }
  caps = terms.item_caps.filter(cap => lies_in(loss.category, cap.scope))
  capped(depreciated_value(terms.depreciation, loss), caps) * loss.count
}

pub spec fn due_for_category(
  terms: Terms,
  cause: Cause,
  losses: [Loss],
  category: Category,
) -> Usd {
  inside = losses.sum(it => if it.category == category { due_alone(terms, cause, it) } else { 0 })
  limited(inside, terms.limits, :category(category))
}

pub spec fn due_for_group(terms: Terms, cause: Cause, losses: [Loss], group: Group) -> Usd {
  inside = categories_in(group).sum(it => due_for_category(terms, cause, losses, it))
  limited(inside, terms.limits, :group(group))
}

pub spec fn due_for_section(terms: Terms, cause: Cause, losses: [Loss], section: Section) -> Usd {
  inside = due_inside(terms, cause, losses, section)
  deducted(limited(inside, terms.limits, :section(section)), terms.deductibles, section)
}

// For a section, before its headline limit and its deductible.
pub spec fn due_inside(terms: Terms, cause: Cause, losses: [Loss], section: Section) -> Usd {
  groups_in(section).sum(it => due_for_group(terms, cause, losses, it))
    + ungrouped_in(section).sum(it => due_for_category(terms, cause, losses, it))
}

pub spec fn due(terms: Terms, cause: Cause, losses: [Loss]) -> Usd {
  Section.all.sum(section => due_for_section(terms, cause, losses, section))
}

pub spec fn categories_in(group: Group) -> [Category] {
  match group {
    :valuables => [:electronics, :cameras, :jewelry]
    :wallet => [:cash, :documents]
    :treatment => [:hospital, :dental]
    :extra_travel => [:tickets, :lodging]
  }
}

pub spec fn groups_in(section: Section) -> [Group] {
  match section {
    :baggage => [:valuables, :wallet]
    :medical => [:treatment]
    :disruption => [:extra_travel]
  }
}

pub spec fn ungrouped_in(section: Section) -> [Category] {
  match section {
    :baggage => [:sports_gear, :clothing, :other_things]
    :medical => [:rescue]
    :disruption => [:bookings]
  }
}

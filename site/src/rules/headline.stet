// Sets the biggest baggage limit on offer against what that policy would pay for her own things.
import ./categories { lies_in }
import ./comparison { Quote }
import ./money { Amount, Usd }
import ./plan { Mishap, Plan, entered_losses }
import ./policy { Policy }
import ./settlement { paid_within, total_in }

pub data HeadlineCheck {
  policy: Policy,
  headline: Amount,
  mishap_title: Text,
  cost: Usd,
  paid: Usd,
}

spec fn baggage_cost(plan: Plan, mishap: Mishap) -> Usd {
  entered_losses(plan, mishap)
    .filter(it => lies_in(it.category, :section(:baggage)))
    .sum(it => it.cost * it.count)
}

// It takes the mishap in which her lost belongings cost the most, and leaves out its bills.
pub fn check_biggest_headline(quotes: [Quote], plan: Plan) -> HeadlineCheck? {
  // The cost and the payout are for the same things, under the policy that's named.
  claim if result is some(found) {
    any quote in quotes {
      quote.policy == found.policy and any i, mishap in plan.mishaps {
        mishap.title == found.mishap_title
          and found.cost == baggage_cost(plan, mishap)
          and i < quote.settlements.size
          and found.paid == paid_within(quote.settlements[i].lines, :section(:baggage))
      }
    }
  }

  // No policy on offer has a bigger baggage limit, and no mishap has dearer belongings.
  claim if result is some(found) {
    found.policy.headline(:baggage) == found.headline
      and (every quote in quotes { (quote.policy.headline(:baggage) else 0) <= found.headline })
      and every mishap in plan.mishaps { baggage_cost(plan, mishap) <= found.cost }
  }

  // It's left out only when there's no limit to quote, or nothing to set against it.
  claim result is not none
    or (every quote in quotes { (quote.policy.headline(:baggage) else 0) == 0 })
    or every mishap in plan.mishaps { baggage_cost(plan, mishap) == 0 }

  boldest = try quotes.max_by(quote => quote.policy.headline(:baggage) else 0)
  costs = plan.mishaps.map(mishap => {
    plan.losses_in(mishap)
      .filter(loss => loss.category.section == :baggage)
      .sum(loss => loss.total())
  })

  cost = try costs.max()
  if cost == 0 { return none }
  position = try costs.find(cost)
  HeadlineCheck {
    policy: boldest.policy,
    headline: try boldest.policy.headline(:baggage),
    mishap_title: plan.mishaps[position].title,
    cost,
    paid: total_in(boldest.settlements[position].lines, :section(:baggage)),
  }
}

// Sets the biggest baggage limit on offer against what that policy would pay for her own things.
import ./comparison { Quote }
import ./money { Amount, Usd }
import ./plan { Plan }
import ./policy { Policy }
import ./settlement { total_in }

pub data HeadlineCheck {
  policy: Policy,
  headline: Amount,
  mishap_title: Text,
  cost: Usd,
  paid: Usd,
}

// It takes the mishap in which she loses the most belongings, and leaves out that mishap's bills.
pub fn check_biggest_headline(quotes: [Quote], plan: Plan) -> HeadlineCheck? {
  boldest = try quotes.max_by(quote => quote.policy.headline(:baggage) else 0)
  costs = plan.mishaps.map(mishap => {
    plan.losses_in(mishap).filter(loss => loss.category.section == :baggage).sum(loss => loss.cost)
  })

  cost = try costs.max()
  if cost == 0 { return none }
  position = try costs.find(cost)
  HeadlineCheck {
    policy: boldest.policy,
    headline: try boldest.policy.headline(:baggage),
    mishap_title: plan.mishaps[position].title,
    cost,
    paid: total_in(boldest.settlements[position].lines, :section(:baggage)),
  }
}

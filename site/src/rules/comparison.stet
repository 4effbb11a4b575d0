// Runs a traveler's plan through every policy, and picks out those that she could bear.
import ./bad_trip { cost_together, incidents_in, losses_after, trip_mishaps }
import ./cover { Gap, are_the_gaps, covers_whole_trip }
import ./due { due }
import ./money { Amount, Usd }
import ./plan { Plan, entered_cost, entered_losses }
import ./policy { Policy, listed_price }
import ./settlement { Settlement, cut_in_all, paid_in_all, settle }
import ./trip_settlement { TripSettlement, are_within_limits, is_left_after, settle_trip }

pub data Quote {
  policy: Policy,
  price: Amount,
  // There's one for each of the plan's mishaps, in their order.
  settlements: List<Settlement>,
  bad_trip: TripSettlement?,
}

pub data Dropped { policy: Policy, gaps: List<Gap> }

// Each mishap is tried by itself, against limits that nothing else has used up.
spec fn is_settled_for(quoted: Quote, plan: Plan) -> Bool {
  quoted.settlements.size == plan.mishaps.size and every i, mishap in plan.mishaps {
    quoted.settlements[i] == settle(quoted.policy.terms, mishap.cause, plan.losses_in(mishap))
  }
}

// It pays what's due for the belongings and bills that she entered, and she loses the rest of them.
spec fn adds_up_for(quoted: Quote, plan: Plan) -> Bool {
  quoted.settlements.size == plan.mishaps.size and every i, mishap in plan.mishaps {
    lines = quoted.settlements[i].lines
    paid_in_all(lines) == due(quoted.policy.terms, mishap.cause, entered_losses(plan, mishap))
      and paid_in_all(lines) + cut_in_all(lines) == entered_cost(plan, mishap)
  }
}

// The same holds for each claim of her bad trip, under what's left of the limits, and for all of
// it.
spec fn bad_trip_adds_up_for(quoted: Quote, plan: Plan) -> Bool {
  mishaps = trip_mishaps(plan)
  settled = quoted.bad_trip else return mishaps.is_empty()
  not mishaps.is_empty()
    and settled == settle_trip(quoted.policy.terms, incidents_in(plan))
    and are_within_limits(settled.claims, quoted.policy.terms)
    and is_left_after(settled.left, quoted.policy.terms, settled.claims)
    and paid_in_all(settled.whole.lines) + cut_in_all(settled.whole.lines)
      == cost_together(plan, mishaps)
    and settled.claims.size == mishaps.size
    and every i, mishap in mishaps {
      lines = settled.claims[i].lines
      losses = losses_after(plan, mishaps[..i], mishap)
      is_left_after(settled.left_for[i], quoted.policy.terms, settled.claims[..i])
        and paid_in_all(lines) == due(settled.left_for[i], mishap.cause, losses)
        and paid_in_all(lines) + cut_in_all(lines) == losses.sum(loss => loss.total())
    }
}

// It's cheaper, or it costs the same and has a smaller worst loss.
spec fn is_better(quoted: Quote, other: Quote) -> Bool {
  quoted.price < other.price
    or (quoted.price == other.price and quoted.worst_loss() < other.worst_loss())
}

spec fn is_best_first(quotes: [Quote]) -> Bool {
  every later in 0..quotes.size {
    every earlier in 0..later { not is_better(quotes[later], quotes[earlier]) }
  }
}

fn quote(policy: Policy, plan: Plan) -> Quote {
  claim result.policy == policy and is_settled_for(result, plan)
  claim adds_up_for(result, plan) and bad_trip_adds_up_for(result, plan)
  claim result.price == listed_price(policy, plan.trip)

  settlements = plan.mishaps.map(it => settle(policy.terms, it.cause, plan.losses_in(it)))
  incidents = incidents_in(plan)
  Quote {
    policy,
    price: policy.price_for(plan.trip),
    settlements,
    bad_trip: if incidents.is_empty() { none } else { settle_trip(policy.terms, incidents) },
  }
}

// Quotes just the policies that cover the whole trip, in order of price and then of worst loss.
pub fn quotes_for(policies: [Policy], plan: Plan) -> List<Quote> {
  claim every quoted in result { covers_whole_trip(quoted.policy.cover, plan.trip) }
  claim every policy in policies {
    if covers_whole_trip(policy.cover, plan.trip) { result.any(quoted => quoted.policy == policy) }
  }

  // None is made up, or quoted more often than it's offered.
  claim every policy: Policy {
    result.count(it => it.policy == policy) <= policies.count(it => it == policy)
  }

  claim every quoted in result { is_settled_for(quoted, plan) and adds_up_for(quoted, plan) }
  claim every quoted in result { bad_trip_adds_up_for(quoted, plan) }
  claim every quoted in result { quoted.price == listed_price(quoted.policy, plan.trip) }
  claim is_best_first(result)

  covering = policies.filter(policy => policy.cover.gaps(plan.trip).is_empty())
  covering.map(policy => quote(policy, plan)).sorted_by(it => (it.price, it.worst_loss()))
}

// The rest of the policies, with the nearest misses first.
pub fn dropped_for(policies: [Policy], plan: Plan) -> List<Dropped> {
  claim every dropped in result { not covers_whole_trip(dropped.policy.cover, plan.trip) }
  claim every policy in policies {
    covers_whole_trip(policy.cover, plan.trip) or result.any(dropped => dropped.policy == policy)
  }

  claim every policy: Policy {
    result.count(it => it.policy == policy) <= policies.count(it => it == policy)
  }

  claim every dropped in result { are_the_gaps(dropped.gaps, dropped.policy.cover, plan.trip) }

  all = policies.map(policy => Dropped { policy, gaps: policy.cover.gaps(plan.trip) })
  all.filter(it => not it.gaps.is_empty()).sorted_by(it => cover.missed_days(it.gaps).size)
}

// Each policy is either quoted or dropped, and never both.
pub proof fn each_is_quoted_or_dropped(policies: [Policy], plan: Plan) {
  claim if quotes_for(policies, plan) returns quotes
      and dropped_for(policies, plan) returns dropped {
    every policy in policies {
      quotes.any(it => it.policy == policy) != dropped.any(it => it.policy == policy)
    }
  }
}

spec fn lost_on_bad_trip(quoted: Quote) -> Usd {
  if quoted.bad_trip is some(settled) { cut_in_all(settled.whole.lines) } else { 0 }
}

fn Quote.worst_single_loss(self) -> Usd {
  claim every settled in @settlements { cut_in_all(settled.lines) <= result }
  claim result == 0 or any settled in @settlements { cut_in_all(settled.lines) == result }

  var worst: Usd = 0
  for settled in @settlements { worst = max(worst, settled.own_loss()) }
  worst
}

pub fn Quote.worst_loss(self) -> Usd {
  claim every settled in @settlements { cut_in_all(settled.lines) <= result }
  claim lost_on_bad_trip(self) <= result
  claim result == lost_on_bad_trip(self)
    or any settled in @settlements { cut_in_all(settled.lines) == result }

  max(@worst_single_loss(), @bad_trip?.whole.own_loss() else 0)
}

// A tie is put down to the single mishap.
pub fn Quote.is_bad_trip_worst(self) -> Bool {
  claim result
    == (lost_on_bad_trip(self) > 0
      and every settled in @settlements { cut_in_all(settled.lines) < lost_on_bad_trip(self) })

  @worst_loss() > @worst_single_loss()
}

pub fn shortlist(quotes: [Quote], bearable: Amount) -> List<Quote> {
  // Nothing on the list could leave her further out of pocket than she said.
  claim every quoted in result {
    every settled in quoted.settlements { cut_in_all(settled.lines) <= bearable }
  }

  claim every quoted in result { lost_on_bad_trip(quoted) <= bearable }

  // Nothing is left off without a mishap or a bad trip that would.
  claim every quoted in quotes {
    result.has(quoted)
      or lost_on_bad_trip(quoted) > bearable
      or any settled in quoted.settlements { cut_in_all(settled.lines) > bearable }
  }

  claim every quoted in result { quotes.has(quoted) }
  claim if is_best_first(quotes) { is_best_first(result) }

  quotes.filter(quoted => quoted.worst_loss() <= bearable)
}

// It covers her whole trip, and what it owes leaves her no more than she could bear, on the bad
// trip and in each mishap alone.
spec fn would_suit(policy: Policy, plan: Plan, bearable: Amount) -> Bool {
  is_bad_trip_bearable = trip_mishaps(plan).is_empty()
    or cost_together(plan, trip_mishaps(plan))
        - paid_in_all(settle_trip(policy.terms, incidents_in(plan)).whole.lines)
      <= bearable
  covers_whole_trip(policy.cover, plan.trip)
    and is_bad_trip_bearable
    and every mishap in plan.mishaps {
      entered_cost(plan, mishap) - due(policy.terms, mishap.cause, entered_losses(plan, mishap))
        <= bearable
    }
}

// The page's answer, from what she entered to the policy that it names.
pub proof fn first_is_the_cheapest_she_could_bear(
  policies: [Policy],
  plan: Plan,
  bearable: Amount,
) {
  claim if quotes_for(policies, plan) returns quotes
      and shortlist(quotes, bearable) returns listed {
    (every quoted in listed {
      policies.has(quoted.policy) and would_suit(quoted.policy, plan, bearable)
    })
      and every policy in policies {
        if would_suit(policy, plan, bearable) {
          listed.any(quoted => quoted.policy == policy)
            and listed[0].price <= listed_price(policy, plan.trip)
        }
      }
  }
}

// She's never pointed to a policy when the same money would leave her less to lose.
pub proof fn none_at_its_price_loses_less(policies: [Policy], plan: Plan, bearable: Amount) {
  claim if quotes_for(policies, plan) returns quotes
      and shortlist(quotes, bearable) returns listed
      and listed.first() is some(named) {
    every quoted in quotes {
      if quoted.price == named.price { named.worst_loss() <= quoted.worst_loss() }
    }
  }
}

// What the page names instead, when the shortlist is empty.
pub fn nearest(quotes: [Quote]) -> Quote? {
  claim (result is none) == quotes.is_empty()
  claim if result is some(best) {
    quotes.has(best) and every quoted in quotes { best.worst_loss() <= quoted.worst_loss() }
  }

  quotes.min_by(quoted => quoted.worst_loss())
}

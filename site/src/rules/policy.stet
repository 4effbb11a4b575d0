// A policy that's for sale.
import ./categories { Section }
import ./cover { Cover }
import ./money { Amount, Usd }
import ./terms { Terms }
import ./trip { Trip }

pub data Policy {
  key name: Text,
  pitch: Text,
  base_price: Amount,
  daily_price: Amount,
  cover: Cover,
  terms: Terms,
}

// She pays for the day she leaves, and for the day after each night away.
pub spec fn listed_price(policy: Policy, trip: Trip) -> Usd {
  policy.base_price + policy.daily_price + policy.daily_price * trip.stops.sum(stop => stop.nights)
}

pub fn Policy.price_for(self, trip: Trip) -> Amount {
  claim result == listed_price(self, trip)

  @base_price + @daily_price * trip.day_count()
}

// The figure that the insurer advertises, if it covers the section at all.
pub fn Policy.headline(self, section: Section) -> Amount? {
  claim match result {
    some(amount) => any limit in @terms.limits {
      limit.scope == :section(section) and limit.amount == amount
    }
    none => every limit in @terms.limits { limit.scope != :section(section) }
  }

  @terms.limit_on(:section(section))
}

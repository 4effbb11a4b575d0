// A policy that's for sale.
import ./categories { Section }
import ./cover { Cover }
import ./money { Amount }
import ./terms { Terms }
import ./trip { Trip }

pub data Policy {
  key name: Text,
  pitch: Text,
  base_price: Amount,
  daily_price: Amount,
  cover: Cover,
  terms: Terms,
}

pub fn Policy.price_for(self, trip: Trip) -> Amount {
  @base_price + @daily_price * trip.day_count()
}

// The figure that the insurer advertises, if it covers the section at all.
pub fn Policy.headline(self, section: Section) -> Amount? { @terms.limit_on(:section(section)) }

// Money is exact, in dollars and cents.

pub type Usd = Decimal(2)

// What one thing costs, as she enters it.
pub type Cost = Usd where 0 < it <= 1_000_000
pub const cost_range = "from $0.01 to $1,000,000"

// A sum in a policy's terms, or a part of a cost.
pub type Amount = Usd where it >= 0

// Always with cents, so that figures in a column line up: "$1,250.00".
pub fn exact(amount: Amount) -> Text { "${dollars(amount)}.{cents(amount)}" }

// With cents only if there are any: "$1,250" or "$1,250.50". It never rounds.
pub fn brief(amount: Amount) -> Text { "${without_sign(amount)}" }

// The same, for a field that has a dollar sign beside it.
pub fn without_sign(amount: Amount) -> Text {
  if amount.units % 100 == 0 { dollars(amount) } else { "{dollars(amount)}.{cents(amount)}" }
}

fn dollars(amount: Amount) -> Text { (amount.units / 100).with_commas() }

fn cents(amount: Amount) -> Text { (amount.units % 100).zero_pad(2) }

expect exact(1250) == "$1,250.00" and exact(0.05) == "$0.05"
expect brief(1250) == "$1,250" and brief(1250.5) == "$1,250.50" and brief(0) == "$0"

// For drawing bars. Nothing is 0% of nothing.
pub fn percent_of(part: Usd, whole: Usd) -> F64 {
  if whole == 0 { 0.0 } else { F64(part.units) * 100.0 / F64(whole.units) }
}

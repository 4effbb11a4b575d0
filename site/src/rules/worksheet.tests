import ./catalog { policies }
import ./categories { Category }
import ./settlement { settle }
import ./terms { Age, Cause }

type Price = Usd where 0 < it <= 20_000

test "every column adds up, whatever is lost" (cause: Cause, things: List<(Category, Price, Age)>) {
  losses = things.map(((category, cost, age)) => Loss { name: "Same name", category, cost, age })
  rows = worksheet(losses, policies.map(policy => settle(policy.terms, cause, losses)))
  cost = losses.sum(loss => loss.cost)
  for column in 0..policies.size {
    expect total(rows, column, :cost) == cost
    expect total(rows, column, :payout) + total(rows, column, :own_loss) == cost
    expect total(rows, column, :step) == total(rows, column, :own_loss)
    expect total(rows, column, :cut) == total(rows, column, :own_loss)
    expect total(rows, column, :share) == total(rows, column, :payout)
  }
}

fn total(rows: [Row], column: Size, kind: Kind) -> Usd {
  rows.sum(row => if row.kind == kind { row.cells[column].amount } else { 0 })
}

import ./catalog { policies }
import ./categories { Category }
import ./settlement { settle }
import ./terms { Age, Cause, Count }

type Price = Usd where 0 < it <= 20_000

test "every column adds up, whatever is lost" (
  cause: Cause,
  things: List<(Category, Price, Age, Count)>,
) {
  losses = things.map(((category, cost, age, count)) => Loss {
    name: "Same name",
    category,
    cost,
    age,
    count,
  })

  rows = worksheet(losses, policies.map(policy => settle(policy.terms, cause, losses)))
  cost = losses.sum(loss => loss.cost * loss.count)
  for column in 0..policies.size {
    expect total(rows, column, :cost) == cost
    expect total(rows, column, :payout) + total(rows, column, :own_loss) == cost
    expect total(rows, column, :step) == total(rows, column, :own_loss)
    expect total(rows, column, :cut) == total(rows, column, :own_loss)
    expect total(rows, column, :share) == total(rows, column, :payout)
  }
}

fn total(rows: [Row], column: Size, kind: Kind) -> Usd {
  rows.sum(row => if row.kind == kind { row.cells[column].amount } else { 0 })
}

test "each figure is in its own policy's column, and each step's cuts add up to it" (
  cause: Cause,
  things: List<(Category, Price, Age, Count)>,
) {
  losses = things.map(((category, cost, age, count)) => Loss {
    name: "Same name",
    category,
    cost,
    age,
    count,
  })

  settlements = policies.map(policy => settle(policy.terms, cause, losses))
  rows = worksheet(losses, settlements)
  for column, settled in settlements {
    expect figures(rows, column, :payout) == [settled.payout()]
    expect figures(rows, column, :share) == settled.lines.map(line => line.paid)
    expect figures(rows, column, :step) == Step.all.map(step => settled.cut_at(step))

    var left = settled.cost()
    for at, row in rows {
      if row.kind != :step { continue }
      below = rows[at + 1..]
      parts = below[..below.find_where(it => it.kind != :cut) else below.size]
      cell = row.cells[column]
      expect total(parts, column, :cut) == cell.amount
      left -= cell.amount
      expect cell.note == if cell.amount == 0 { "" } else { "leaves {exact(left)}" }
    }
  }
}

fn figures(rows: [Row], column: Size, kind: Kind) -> List<Usd> {
  rows.filter(row => row.kind == kind).map(row => row.cells[column].amount)
}

test "several of a thing have one row wherever one would, with the amount for all of them" {
  sparrow = policies.first_where(it => it.name == "Sparrow Saver") else panic("it's on offer")
  losses = [
    Loss { name: "Shirt", category: :clothing, cost: 60, age: 1, count: 4 },
    Loss { name: "Shirt", category: :clothing, cost: 60, age: 1 },
  ]

  rows = worksheet(losses, [settle(sparrow.terms, :theft, losses)])
  expect rows
      .filter(it => it.kind is :cut | :share)
      .map(it => "{it.label}|{it.note}|{it.cells[0].amount}")
    == [
      "Shirt × 4||48.00",
      "Shirt||12.00",
      "Baggage||150.00",
      "Shirt × 4|costs $240|72.00",
      "Shirt|costs $60|18.00",
    ]
}

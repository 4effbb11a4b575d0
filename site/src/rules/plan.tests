import time { Date }
import ./example { example_plan }

test "a new belonging doesn't inherit the mishaps of one that was removed" {
  var plan = Plan { ..example_plan(Date { year: 2027, month: 1, day: 1 }), mishaps: [] }
  expect plan.save_mishap(Mishap { id: plan.unused_id(), title: "Theft", cause: :theft })
  id = plan.unused_id()
  hat = Belonging { id, name: "Hat", category: :clothing, cost: 20 }
  expect plan.save_belonging(hat)
  plan.mishaps[0].belonging_ids.push(id)
  expect plan.cost_of(plan.mishaps[0]) == 20

  plan.remove_belonging(id)
  expect plan.save_belonging(Belonging { ..hat, id: plan.unused_id() })
  expect plan.cost_of(plan.mishaps[0]) == 0
}

test "a mishap that's ticked after it has gone comes back unticked" {
  var plan = example_plan(Date { year: 2027, month: 1, day: 1 })
  crash = copy plan.mishaps[2]
  plan.remove_mishap(crash.id)
  plan.set_tick(crash.id, true)
  expect plan.save_mishap(crash, seen: crash)
  expect plan.mishaps.size == 3 and plan.ticked().is_empty()
}

test "a mishap loses its number or all of them, and never more than she has" {
  var plan = example_plan(Date { year: 2027, month: 1, day: 1 })
  all = Mishap { id: 0, title: "Theft", cause: :theft, belonging_ids: [7] }
  four = Mishap { ..all, lost_counts: Map.of_pairs([(7, 4), (8, 1)]) }
  for (count, costs) in [(10, [3000, 1200]), (12, [3600, 1200]), (3, [900, 900]), (1, [300, 300])] {
    plan.belongings[4].count = count
    expect [all, four].map(it => plan.cost_of(it).to_int(:down)) == costs
  }
}

test "a removed belonging takes its numbers with it, and leaves the others" {
  var plan = example_plan(Date { year: 2027, month: 1, day: 1 })
  plan.mishaps[0].lost_counts = Map.of_pairs([(3, 1), (4, 2)])
  plan.remove_belonging(3)
  expect plan.mishaps[0].lost_counts == Map.of_pairs([(4, 2)])
}

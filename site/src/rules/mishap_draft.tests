import time { Date }
import ./example { example_plan }

// She has ten of the first belonging and one of each other. The first mishap has numbers for three.
fn numbered_plan() -> Plan {
  var plan = example_plan(Date { year: 2027, month: 1, day: 1 })
  plan.belongings[0].count = 10
  plan.mishaps[0].lost_counts = Map.of_pairs([(3, 4), (4, 2), (5, 6)])
  plan
}

test "a number is the one typed, or else the old one if it isn't asked for, and goes with its tick" {
  plan = numbered_plan()
  var draft = MishapDraft.of(plan.mishaps[0], plan)
  draft.belonging_ids.retain(it => it != 5)
  draft.counts.by_id[3] = "7"
  expect draft.lost_counts(plan) == Map.of_pairs([(3, 7), (4, 2)])
  draft.counts.by_id[3] = " "
  expect draft.lost_counts(plan) == Map.of_pairs([(4, 2)])
}

test "a draft differs only by what its form shows" {
  plan = numbered_plan()
  opened = MishapDraft.of(plan.mishaps[0], plan)
  var draft = copy opened
  draft.belonging_ids.reverse()
  draft.counts.by_id[4] = "lots"
  expect not draft.differs_from(opened, plan)
  draft.counts.by_id[3] = "5"
  expect draft.differs_from(opened, plan)
}

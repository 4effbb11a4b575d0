// The ticked mishaps as they'd happen on one trip, where each thing can be lost only once.
import ./money { Usd }
import ./plan { Belonging, Mishap, Plan, entered_count, entered_losses }
import ./terms { Count, Loss }

// One mishap's turn on the bad trip, with what there still is to lose in it.
pub data Incident { mishap: Mishap, losses: List<Loss>, gone: List<Gone> }

// What an earlier mishap has taken of a belonging that this one finds too few of.
pub data Gone { name: Text, count: Count, taken_by: Mishap }

// The next four are the bad trip as she entered it. They call none of the code below.
pub spec fn trip_mishaps(plan: Plan) -> [Mishap] {
  ticked = plan.mishaps.filter(mishap => any id in plan.ticked_ids { id == mishap.id })
  if ticked.size >= 2 { ticked } else { [] }
}

// Each mishap takes its number from those that she still has, until there are none.
spec fn taken_in(mishaps: [Mishap], thing: Belonging) -> Int {
  wanted =
    mishaps.sum(it => if it.belonging_ids.has(thing.id) { entered_count(it, thing) } else { 0 })
  min(wanted, thing.count)
}

pub spec fn losses_after(plan: Plan, earlier: [Mishap], mishap: Mishap) -> [Loss] {
  plan.belongings
      .filter(it => mishap.belonging_ids.has(it.id) and taken_in(earlier, it) < it.count)
      .map(it => Loss {
        name: it.name,
        category: it.category,
        cost: it.cost,
        age: it.age,
        count: min(entered_count(mishap, it), it.count - taken_in(earlier, it)),
      })
    + mishap.bills.map(it => Loss { name: it.category.label, category: it.category, cost: it.cost })
}

// It goes through her belongings, and not through the mishaps, so none can be counted twice.
pub spec fn cost_together(plan: Plan, mishaps: [Mishap]) -> Usd {
  plan.belongings.sum(it => it.cost * taken_in(mishaps, it))
    + mishaps.sum(mishap => mishap.bills.sum(it => it.cost))
}

// It's empty unless she has a bad trip.
pub fn incidents_in(plan: Plan) -> List<Incident> {
  spec mishaps = trip_mishaps(plan)
  claim result.size == mishaps.size and every i, mishap in mishaps {
    result[i].mishap == mishap and result[i].losses == losses_after(plan, mishaps[..i], mishap)
  }

  claim result.sum(it => it.losses.sum(loss => loss.total())) == cost_together(plan, mishaps)

  ticked = plan.ticked()
  if ticked.size < 2 { return [] }
  var incidents = List<Incident>()
  for at, mishap in ticked {
    invariant incidents.sum(it => it.losses.sum(loss => loss.total()))
      == cost_together(plan, ticked[..at])

    proof each_turn_adds_its_losses(plan, ticked, at)
    incidents.push(incident(plan, ticked[..at], mishap))
  }

  incidents
}

fn incident(plan: Plan, earlier: [Mishap], mishap: Mishap) -> Incident {
  claim result.mishap == mishap and result.losses == losses_after(plan, earlier, mishap)

  var losses = List<Loss>(), gone = List<Gone>()
  for thing in plan.belongings {
    if not mishap.belonging_ids.has(thing.id) { continue }
    taken = already_lost(earlier, thing)
    left = thing.count - taken.sum(it => it.count)
    wanted = mishap.count_lost(thing)
    if left > 0 { losses.push(thing.as_loss(min(wanted, left))) }
    if left < wanted { gone.append(taken) }
  }

  Incident { mishap, losses: losses + mishap.bills.map(it => it.as_loss()), gone }
}

fn already_lost(earlier: [Mishap], thing: Belonging) -> List<Gone> {
  claim result.sum(it => it.count) == taken_in(earlier, thing)

  var taken = List<Gone>(), left: Int = thing.count
  for mishap in earlier {
    if left == 0 { break }
    if not mishap.belonging_ids.has(thing.id) { continue }
    count = min(mishap.count_lost(thing), left)
    taken.push(Gone { name: thing.name, count, taken_by: mishap })
    left -= count
  }

  taken
}

// A mishap adds to the trip's cost just its bills, and the things that weren't already gone.
proof fn each_turn_adds_its_losses(plan: Plan, mishaps: [Mishap], at: Size) {
  require at < mishaps.size
  claim cost_together(plan, mishaps[..at + 1])
    == cost_together(plan, mishaps[..at])
      + losses_after(plan, mishaps[..at], mishaps[at]).sum(loss => loss.total())

  (earlier, mishap) = (mishaps[..at], mishaps[at])
  prove every thing in plan.belongings {
    taken_in(mishaps[..at + 1], thing)
      == taken_in(earlier, thing) + taken_next(earlier, mishap, thing)
  }

  prove plan.belongings.sum(it => it.cost * taken_in(mishaps[..at + 1], it))
    == plan.belongings.sum(it => it.cost * taken_in(earlier, it))
      + plan.belongings.sum(it => it.cost * taken_next(earlier, mishap, it))
  prove every thing in plan.belongings { taken_next(earlier, mishap, thing) >= 0 }

  // Each belonging of which any are taken makes one loss, with that count.
  lost = plan.belongings.filter(
    it => mishap.belonging_ids.has(it.id) and taken_in(earlier, it) < it.count
  )
  prove every it in lost { 1 <= taken_next(earlier, mishap, it) <= terms.max_count }
  prove losses_after(plan, earlier, mishap).sum(loss => loss.total())
    == lost.sum(it => it.cost * taken_next(earlier, mishap, it)) + mishap.bills.sum(it => it.cost)
}

// How many of a belonging a mishap takes, after the earlier ones.
spec fn taken_next(earlier: [Mishap], mishap: Mishap, thing: Belonging) -> Int {
  if not mishap.belonging_ids.has(thing.id) { return 0 }
  min(entered_count(mishap, thing), thing.count - taken_in(earlier, thing))
}

// With one of everything, no number makes any difference. A belonging is lost, as one thing, in the
// first mishap that has it.
pub proof fn one_of_everything_ignores_numbers(plan: Plan, earlier: [Mishap], mishap: Mishap) {
  require every thing in plan.belongings { thing.count == 1 }
  claim entered_losses(plan, mishap) == losses_after(plan, [], mishap)
  claim losses_after(plan, earlier, mishap)
    == plan.belongings
        .filter(
          it => mishap.belonging_ids.has(it.id)
            and not earlier.any(other => other.belonging_ids.has(it.id))
        )
        .map(it => Loss { name: it.name, category: it.category, cost: it.cost, age: it.age })
      + mishap.bills.map(it => Loss {
        name: it.category.label,
        category: it.category,
        cost: it.cost,
      })
}

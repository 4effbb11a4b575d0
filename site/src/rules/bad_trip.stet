// The ticked mishaps as they'd happen on one trip, where a belonging can be lost only once.
import ./money { Usd }
import ./plan { Belonging, Mishap, Plan }
import ./terms { Count, Loss }

// One mishap's turn on the bad trip, with what there still is to lose in it.
pub data Incident { mishap: Mishap, losses: List<Loss>, gone: List<Gone> }

// A belonging that an earlier mishap has taken.
pub data Gone { name: Text, count: Count, taken_by: Mishap }

// The next four are the bad trip as she entered it. They call none of the code below.
pub spec fn trip_mishaps(plan: Plan) -> [Mishap] {
  ticked = plan.mishaps.filter(mishap => any id in plan.ticked_ids { id == mishap.id })
  if ticked.size >= 2 { ticked } else { [] }
}

spec fn is_taken_in(mishaps: [Mishap], thing: Belonging) -> Bool {
  any mishap in mishaps { mishap.belonging_ids.has(thing.id) }
}

pub spec fn losses_after(plan: Plan, earlier: [Mishap], mishap: Mishap) -> [Loss] {
  plan.belongings
      .filter(it => mishap.belonging_ids.has(it.id) and not is_taken_in(earlier, it))
      .map(it => Loss {
        name: it.name,
        category: it.category,
        cost: it.cost,
        age: it.age,
        count: it.count,
      })
    + mishap.bills.map(it => Loss { name: it.category.label, category: it.category, cost: it.cost })
}

// It goes through her belongings, and not through the mishaps, so none can be counted twice.
pub spec fn cost_together(plan: Plan, mishaps: [Mishap]) -> Usd {
  plan.belongings.sum(it => if is_taken_in(mishaps, it) { it.cost * it.count } else { 0 })
    + mishaps.sum(mishap => mishap.bills.sum(it => it.cost))
}

// It's empty unless she has a bad trip.
pub fn incidents_in(plan: Plan) -> List<Incident> {
  spec mishaps = trip_mishaps(plan)
  claim result.size == mishaps.size and every i, mishap in mishaps {
    result[i].mishap == mishap and result[i].losses == losses_after(plan, mishaps[..i], mishap)
  }

  claim result.sum(it => it.losses.sum(loss => loss.total())) == cost_together(plan, mishaps)

  ticked = plan.ticked()
  if ticked.size < 2 { return [] }
  var incidents = List<Incident>()
  for at, mishap in ticked {
    invariant incidents.sum(it => it.losses.sum(loss => loss.total()))
      == cost_together(plan, ticked[..at])

    proof each_turn_adds_its_losses(plan, ticked, at)
    incidents.push(incident(plan, ticked[..at], mishap))
  }

  incidents
}

fn incident(plan: Plan, earlier: [Mishap], mishap: Mishap) -> Incident {
  claim result.mishap == mishap and result.losses == losses_after(plan, earlier, mishap)

  belonging_ids = mishap.belonging_ids.filter(id => first_to_take(earlier, id) is none)
  prove every thing in plan.belongings {
    belonging_ids.has(thing.id)
      == (mishap.belonging_ids.has(thing.id) and not is_taken_in(earlier, thing))
  }

  gone = plan.belongings.filter(it => mishap.belonging_ids.has(it.id)).filter_map(it => Gone {
    name: it.name,
    count: it.count,
    taken_by: try first_to_take(earlier, it.id),
  })

  Incident { mishap, losses: plan.losses_in(Mishap { ..mishap, belonging_ids }), gone }
}

fn first_to_take(mishaps: [Mishap], id: Int) -> read Mishap? {
  mishaps.first_where(it => it.belonging_ids.has(id))
}

// A mishap adds to the trip's cost just its bills, and the belongings that weren't already gone.
proof fn each_turn_adds_its_losses(plan: Plan, mishaps: [Mishap], at: Size) {
  require at < mishaps.size
  claim cost_together(plan, mishaps[..at + 1])
    == cost_together(plan, mishaps[..at])
      + losses_after(plan, mishaps[..at], mishaps[at]).sum(loss => loss.total())
}

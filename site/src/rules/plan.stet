// Everything that a traveler enters: her trip, her belongings and the mishaps that she fears.
import json { Json }
import ./categories { Category }
import ./money { Cost, Usd }
import ./terms { Age, Cause, Loss }
import ./trip { Stop, Trip }

pub data Belonging { key id: Int, name: Text, category: Category, cost: Cost, age: Age = 0 }
pub data Bill { category: Category, cost: Cost }

// A mishap names belongings by id, so that it follows any change to them.
pub data Mishap {
  key id: Int,
  title: Text,
  cause: Cause,
  belonging_ids: List<Int> = [],
  bills: List<Bill> = [],
}

pub data Plan { trip: Trip, belongings: List<Belonging> = [], mishaps: List<Mishap> = [] }
pub Plan is Json

// What she has entered for a mishap, for the claims to go by.
pub spec fn entered_losses(plan: Plan, mishap: Mishap) -> [Loss] {
  things = plan.belongings.filter(thing => any id in mishap.belonging_ids { id == thing.id })
  things.map(it => Loss { name: it.name, category: it.category, cost: it.cost, age: it.age })
    + mishap.bills.map(it => Loss {
      name: it.category.label,
      category: it.category,
      cost: it.cost,
      age: 0,
    })
}

pub spec fn entered_cost(plan: Plan, mishap: Mishap) -> Usd {
  plan.belongings.sum(it => if mishap.belonging_ids.has(it.id) { it.cost } else { 0 })
    + mishap.bills.sum(it => it.cost)
}

// A belonging counts once, even if the mishap names it twice.
pub fn Plan.losses_in(self, mishap: Mishap) -> List<Loss> {
  claim result == entered_losses(self, mishap)
  claim result.sum(loss => loss.cost) == entered_cost(self, mishap)

  lost = @belongings.filter(it => mishap.belonging_ids.has(it.id))
  lost.map(it => Loss { name: it.name, category: it.category, cost: it.cost, age: it.age })
    + mishap.bills.map(it => Loss { name: it.category.label, category: it.category, cost: it.cost })
}

// Ids are shared by stops, belongings and mishaps.
pub fn Plan.unused_id(self, at_least: Int = 1) -> Int {
  claim result >= at_least
  claim every stop in @trip.stops { stop.id < result }
  claim every belonging in @belongings { belonging.id < result }
  claim every mishap in @mishaps { mishap.id < result }

  ids = @trip.stops.map(it => it.id) + @belongings.map(it => it.id) + @mishaps.map(it => it.id)
  max((ids.max() else 0) + 1, at_least)
}

// A new stop starts out where the last one was, which is likely to be nearer than any other guess.
pub fn Plan.add_stop(edit self) {
  @trip.stops.push(Stop {
    id: @unused_id(),
    place: @trip.stops.last()?.place else :france,
    nights: 3,
  })
}

// One that isn't in the plan is added at the end. `seen` is what her form began with.
pub fn Plan.save_belonging(edit self, belonging: Belonging, seen: Belonging? = none) {
  claim @belongings.has(belonging)

  // Nothing is replaced that she hasn't seen.
  claim every other in old @belongings {
    @belongings.has(other) or (other == seen and other.id == belonging.id)
  }

  claim @belongings.size
    == (old @belongings).size
      + if (old @belongings).any(it => it.id == belonging.id) { 0 } else { 1 }
  claim @trip == old @trip and @mishaps == old @mishaps

  match @belongings.find_where(it => it.id == belonging.id) {
    some(position) => @belongings[position] = belonging
    none => @belongings.push(belonging)
  }
}

pub fn Plan.remove_belonging(edit self, id: Int) {
  claim @belongings == (old @belongings).filter(it => it.id != id)
  claim @trip == old @trip and @mishaps.size == (old @mishaps).size
  claim every i, before in old @mishaps {
    @mishaps[i] == Mishap { ..before, belonging_ids: before.belonging_ids.filter(it => it != id) }
  }

  @belongings.retain(it => it.id != id)
  for edit mishap in @mishaps { mishap.belonging_ids.retain(it => it != id) }
}

// One that isn't in the plan is added at the end. `seen` is what her form began with.
pub fn Plan.save_mishap(edit self, mishap: Mishap, seen: Mishap? = none) {
  claim @mishaps.has(mishap)

  // Nothing is replaced that she hasn't seen.
  claim every other in old @mishaps {
    @mishaps.has(other) or (other == seen and other.id == mishap.id)
  }

  claim @mishaps.size
    == (old @mishaps).size + if (old @mishaps).any(it => it.id == mishap.id) { 0 } else { 1 }
  claim @trip == old @trip and @belongings == old @belongings

  match @mishaps.find_where(it => it.id == mishap.id) {
    some(position) => @mishaps[position] = mishap
    none => @mishaps.push(mishap)
  }
}

pub fn Plan.cost_of(self, mishap: Mishap) -> Usd {
  claim result == entered_cost(self, mishap)

  @losses_in(mishap).sum(loss => loss.cost)
}

// Everything that a traveler enters: her trip, her belongings and the mishaps that she fears.
import json { Json }
import ./categories { Category }
import ./money { Amount, Cost, Usd }
import ./terms { Age, Cause, Count, Loss }
import ./trip { Stop, Trip }

// The cost and the age are for each one.
pub data Belonging {
  key id: Int,
  name: Text,
  category: Category,
  cost: Cost,
  age: Age = 0,
  count: Count = 1,
}

pub data Bill { category: Category, cost: Cost }

// A mishap names belongings by id, so that it follows any change to them.
pub data Mishap {
  key id: Int,
  title: Text,
  cause: Cause,
  belonging_ids: List<Int> = [],
  // How many are lost, by the belonging's id. With no number here, all of them are.
  lost_counts: Map<Int, Count> = Map(),
  bills: List<Bill> = [],
}

pub data Plan {
  trip: Trip,
  belongings: List<Belonging> = [],
  mishaps: List<Mishap> = [],
  // The mishaps that are on the same trip. Ticks are kept apart from them, so that a form which is
  // open neither overwrites one nor takes it for another tab's edit.
  ticked_ids: List<Int> = [],
}

pub Plan is Json

pub fn Belonging.total(self) -> Amount { @cost * @count }

pub fn Belonging.as_loss(self, count: Count) -> Loss {
  Loss { name: @name, category: @category, cost: @cost, age: @age, count }
}

pub fn Bill.as_loss(self) -> Loss {
  Loss { name: @category.label, category: @category, cost: @cost }
}

// The next three are what she has entered for a mishap, for the claims to go by.
pub spec fn entered_count(mishap: Mishap, thing: Belonging) -> Count {
  match mishap.lost_counts.get(thing.id) {
    some(number) if number <= thing.count => number
    else => thing.count
  }
}

pub spec fn entered_losses(plan: Plan, mishap: Mishap) -> [Loss] {
  things = plan.belongings.filter(thing => any id in mishap.belonging_ids { id == thing.id })
  things.map(it => Loss {
    name: it.name,
    category: it.category,
    cost: it.cost,
    age: it.age,
    count: entered_count(mishap, it),
  })
    + mishap.bills.map(it => Loss {
      name: it.category.label,
      category: it.category,
      cost: it.cost,
      age: 0,
    })
}

pub spec fn entered_cost(plan: Plan, mishap: Mishap) -> Usd {
  plan.belongings.sum(it => if mishap.belonging_ids.has(it.id) {
    it.cost * entered_count(mishap, it)
  } else {
    0
  }) + mishap.bills.sum(it => it.cost)
}

// It's for a belonging that the mishap has. She may have fewer now than when she gave the number.
pub fn Mishap.count_lost(self, thing: Belonging) -> Count {
  claim result == entered_count(self, thing)
  claim result <= thing.count

  min(@lost_counts.get(thing.id) else thing.count, thing.count)
}

// A belonging counts once, even if the mishap names it twice.
pub fn Plan.losses_in(self, mishap: Mishap) -> List<Loss> {
  claim result == entered_losses(self, mishap)
  claim result.sum(loss => loss.total()) == entered_cost(self, mishap)

  lost = @belongings.filter(it => mishap.belonging_ids.has(it.id))
  lost.map(it => it.as_loss(mishap.count_lost(it))) + mishap.bills.map(it => it.as_loss())
}

// Ids are shared by stops, belongings and mishaps.
pub fn Plan.unused_id(self, at_least: Int = 1) -> Int {
  claim result >= at_least
  claim every stop in @trip.stops { stop.id < result }
  claim every belonging in @belongings { belonging.id < result }
  claim every mishap in @mishaps { mishap.id < result }

  ids = @trip.stops.map(it => it.id) + @belongings.map(it => it.id) + @mishaps.map(it => it.id)
  max((ids.max() else 0) + 1, at_least)
}

// A new stop starts out where the last one was, which is likely to be nearer than any other guess.
pub fn Plan.add_stop(edit self, least_id: Int) {
  @trip.stops.push(Stop {
    id: @unused_id(at_least: least_id),
    place: @trip.stops.last()?.place else :france,
    nights: 3,
  })
}

// One that isn't in the plan is added at the end. `seen` is what her form began with, and it
// returns false if another tab has changed that since.
pub fn Plan.save_belonging(edit self, belonging: Belonging, seen: Belonging? = none) -> Bool {
  spec before = old @belongings
  claim if result { @belongings.has(belonging) } else { @belongings == before }

  // Nothing is replaced that she hasn't seen, and nothing else stops her from saving.
  claim every other in before {
    @belongings.has(other) or (other == seen and other.id == belonging.id)
  }

  claim result or any other in before {
    other.id == belonging.id and other != seen and other != belonging
  }

  claim @belongings.size
    == before.size + if before.any(it => it.id == belonging.id) { 0 } else { 1 }
  claim @trip == old @trip and @mishaps == old @mishaps and @ticked_ids == old @ticked_ids

  match @belongings.find_where(it => it.id == belonging.id) {
    some(at) if @belongings[at] == seen => @belongings[at] = belonging
    some(at) => return @belongings[at] == belonging
    none => @belongings.push(belonging)
  }

  true
}

pub fn Plan.remove_belonging(edit self, id: Int) {
  claim @belongings == (old @belongings).filter(it => it.id != id)
  claim @trip == old @trip and @mishaps.size == (old @mishaps).size
  claim @ticked_ids == old @ticked_ids
  claim every i, before in old @mishaps {
    @mishaps[i] == Mishap {
      ..before,
      belonging_ids: before.belonging_ids.filter(it => it != id),
      lost_counts: @mishaps[i].lost_counts,
    }
  }

  claim every i, before in old @mishaps {
    every other: Int {
      @mishaps[i].lost_counts.get(other)
        == if other == id { none } else { before.lost_counts.get(other) }
    }
  }

  @belongings.retain(it => it.id != id)
  for edit mishap in @mishaps {
    mishap.belonging_ids.retain(it => it != id)
    mishap.lost_counts.swap_remove(id)
  }
}

// One that isn't in the plan is added at the end. `seen` is what her form began with, and it
// returns false if another tab has changed that since.
pub fn Plan.save_mishap(edit self, mishap: Mishap, seen: Mishap? = none) -> Bool {
  spec before = old @mishaps
  claim if result { @mishaps.has(mishap) } else { @mishaps == before }

  // Nothing is replaced that she hasn't seen, and nothing else stops her from saving.
  claim every other in before {
    @mishaps.has(other) or (other == seen and other.id == mishap.id)
  }

  claim result
    or any other in before { other.id == mishap.id and other != seen and other != mishap }

  claim @mishaps.size == before.size + if before.any(it => it.id == mishap.id) { 0 } else { 1 }
  claim @trip == old @trip and @belongings == old @belongings

  // Every mishap keeps its tick and its place.
  claim @ticked_ids == old @ticked_ids and every i, other in before { @mishaps[i].id == other.id }

  match @mishaps.find_where(it => it.id == mishap.id) {
    some(at) if @mishaps[at] == seen => @mishaps[at] = mishap
    some(at) => return @mishaps[at] == mishap
    none => @mishaps.push(mishap)
  }

  true
}

pub fn Plan.remove_mishap(edit self, id: Int) {
  claim @mishaps == (old @mishaps).filter(it => it.id != id)
  claim @ticked_ids == (old @ticked_ids).filter(it => it != id)
  claim @trip == old @trip and @belongings == old @belongings

  @mishaps.retain(it => it.id != id)
  @ticked_ids.retain(it => it != id)
}

// A mishap that another tab has removed gets no tick, in case a form adds it back.
pub fn Plan.set_tick(edit self, id: Int, is_ticked: Bool) {
  claim @ticked_ids.has(id) == (is_ticked and @mishaps.any(it => it.id == id))
  claim every other: Int {
    other == id or @ticked_ids.has(other) == (old @ticked_ids).has(other)
  }

  claim @trip == old @trip and @belongings == old @belongings and @mishaps == old @mishaps

  if not is_ticked or not @mishaps.any(it => it.id == id) {
    @ticked_ids.retain(it => it != id)
  } else if not @ticked_ids.has(id) {
    @ticked_ids.push(id)
  }
}

pub fn Plan.ticked(self) -> List<Mishap> { @mishaps.filter(it => @ticked_ids.has(it.id)) }

pub fn Plan.cost_of(self, mishap: Mishap) -> Usd {
  claim result == entered_cost(self, mishap)

  @losses_in(mishap).sum(loss => loss.total())
}

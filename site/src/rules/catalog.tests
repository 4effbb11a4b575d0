import time { Date }
import ./activities { Words }
import ./trip { Stop, Trip }

test "each policy has a name of its own, and a headline limit for every section" {
  expect Set.of(policies.map(policy => policy.name)).size == policies.size
  for policy in policies {
    expect Section.all.all(it => policy.headline(it) is not none)
  }
}

// The page draws one box for each scope, so a second limit or a pointless one would mislead.
test "a limit is the only one for its scope, and is smaller than those around it" {
  for policy in policies {
    limits = policy.terms.limits
    for inner in limits {
      expect limits.count(other => other.scope == inner.scope) == 1
      for outer in limits {
        surrounds = Category.all.all(it => outer.scope.has(it) or not inner.scope.has(it))
        if surrounds and outer != inner { expect inner.amount < outer.amount }
      }
    }
  }
}

test "only Kestrel and Condor cover an activity of her own" (words: Words) {
  stop = Stop { id: 1, place: :france, nights: 1, activities: [:own(words)] }
  trip = Trip { departure: Date { year: 2031, month: 1, day: 1 }, stops: [stop] }
  expect policies.filter(it => it.cover.gaps(trip).is_empty()).map(it => it.name)
    == ["Kestrel Adventure", "Condor Complete"]
}

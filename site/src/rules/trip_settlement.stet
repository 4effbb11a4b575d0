// Works the bad trip's claims through a policy's terms in turn, under one set of limits.
import ./bad_trip { Incident }
import ./categories { Scope }
import ./money { Usd }
import ./settlement { Settlement, cut_in_all, paid_in_all, paid_within, settle, total_in }
import ./terms { Limit, Terms }

pub type TripSettlement {
  // There's one for each incident, in their order.
  pub readonly claims: List<Settlement>,
  // It has the lines of all of them, for the trip's totals.
  pub readonly whole: Settlement,
}
  claim paid_in_all(@whole.lines) == @claims.sum(it => paid_in_all(it.lines))
  claim cut_in_all(@whole.lines) == @claims.sum(it => cut_in_all(it.lines))

pub spec fn paid_over(claims: [Settlement], scope: Scope) -> Usd {
  claims.sum(it => paid_within(it.lines, scope))
}

pub spec fn are_within_limits(claims: [Settlement], terms: Terms) -> Bool {
  every limit in terms.limits { paid_over(claims, limit.scope) <= limit.amount }
}

// Each limit is less by what the earlier claims paid inside it, and no other term has changed.
pub fn left_after(terms: Terms, earlier: [Settlement]) -> Terms {
  claim result == Terms { ..terms, limits: result.limits }
  claim result.limits.size == terms.limits.size and every i, limit in terms.limits {
    left = result.limits[i]
    left.scope == limit.scope
      and left.amount == limit.amount - paid_over(earlier, limit.scope)
      and left.amount + left.used == limit.amount + limit.used
  }

  limits = terms.limits.map(limit => {
    paid = earlier.sum(it => total_in(it.lines, limit.scope))
    Limit { scope: limit.scope, amount: limit.amount - paid, used: limit.used + paid }
  })

  Terms { ..terms, limits }
}

// Each claim is settled as any other is, from just what the ones before it have left.
pub spec fn are_settled_in_turn(claims: [Settlement], terms: Terms, incidents: [Incident]) -> Bool {
  claims.size == incidents.size and every i, incident in incidents {
    claims[i] == settle(left_after(terms, claims[..i]), incident.mishap.cause, incident.losses)
  }
}

pub fn settle_trip(terms: Terms, incidents: [Incident]) -> TripSettlement {
  claim are_settled_in_turn(result.claims, terms, incidents)
  claim are_within_limits(result.claims, terms)
  claim paid_in_all(result.whole.lines) + cut_in_all(result.whole.lines)
    == incidents.sum(it => it.losses.sum(loss => loss.cost))

  var claims = List<Settlement>()
  for incident in incidents {
    claims.push(settle(left_after(terms, claims), incident.mishap.cause, incident.losses))
  }

  whole = Settlement.joined(claims)
  TripSettlement { claims, whole }
}

// Works the bad trip's claims through a policy's terms in turn, under one set of limits.
import ./bad_trip { Incident }
import ./categories { Scope }
import ./due { due }
import ./money { Usd }
import ./settlement { Settlement, cut_in_all, paid_in_all, paid_within, settle, total_in }
import ./terms { Limit, Terms }

pub type TripSettlement {
  // There's one for each incident, in their order.
  pub readonly claims: List<Settlement>,
  // What's left of the policy's terms as each claim is made, and at the end of the trip.
  pub readonly left_for: List<Terms>,
  pub readonly left: Terms,
  // It has the lines of all the claims, for the trip's totals.
  pub readonly whole: Settlement,
}
  claim @left_for.size == @claims.size
  claim paid_in_all(@whole.lines) == @claims.sum(it => paid_in_all(it.lines))
  claim cut_in_all(@whole.lines) == @claims.sum(it => cut_in_all(it.lines))

spec fn paid_over(claims: [Settlement], scope: Scope) -> Usd {
  claims.sum(it => paid_within(it.lines, scope))
}

pub spec fn are_within_limits(claims: [Settlement], terms: Terms) -> Bool {
  every limit in terms.limits { paid_over(claims, limit.scope) <= limit.amount }
}

// Each limit is less by what the earlier claims paid inside it, and no other term has changed.
pub spec fn is_left_after(left: Terms, terms: Terms, earlier: [Settlement]) -> Bool {
  left == Terms { ..terms, limits: left.limits }
    and left.limits.size == terms.limits.size
    and every i, limit in terms.limits {
      left.limits[i].scope == limit.scope
        and left.limits[i].amount == limit.amount - paid_over(earlier, limit.scope)
        and left.limits[i].used == limit.used + paid_over(earlier, limit.scope)
    }
}

pub fn settle_trip(terms: Terms, incidents: [Incident]) -> TripSettlement {
  // Each claim is settled as any other is, from just what the ones before it have left.
  claim result.claims.size == incidents.size and every i, incident in incidents {
    is_left_after(result.left_for[i], terms, result.claims[..i])
      and result.claims[i] == settle(result.left_for[i], incident.mishap.cause, incident.losses)
  }

  claim every i, incident in incidents {
    lines = result.claims[i].lines
    paid_in_all(lines) == due(result.left_for[i], incident.mishap.cause, incident.losses)
      and paid_in_all(lines) + cut_in_all(lines) == incident.losses.sum(loss => loss.total())
  }

  claim is_left_after(result.left, terms, result.claims)
  claim are_within_limits(result.claims, terms)
  claim paid_in_all(result.whole.lines) + cut_in_all(result.whole.lines)
    == incidents.sum(it => it.losses.sum(loss => loss.total()))

  var claims = List<Settlement>(), left_for = List<Terms>(), left = terms
  for at, incident in incidents {
    invariant is_left_after(left, terms, claims)

    // Every cent of the incidents so far is either paid or cut.
    invariant claims.sum(it => paid_in_all(it.lines)) + claims.sum(it => cut_in_all(it.lines))
      == incidents[..at].sum(it => it.losses.sum(loss => loss.total()))

    settled = settle(left, incident.mishap.cause, incident.losses)
    left_for.push(left)
    left.limits = left.limits.map(limit => used_by(settled, limit))
    claims.push(settled)
  }

  whole = Settlement.joined(claims)
  TripSettlement { claims, left_for, left, whole }
}

fn used_by(settled: Settlement, limit: Limit) -> Limit {
  proved require paid_within(settled.lines, limit.scope) <= limit.amount

  paid = total_in(settled.lines, limit.scope)
  Limit { scope: limit.scope, amount: limit.amount - paid, used: limit.used + paid }
}

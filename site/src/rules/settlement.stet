// Works a whole claim through a policy's terms, from the innermost limit to the outermost.
import ./categories { Scope, lies_in }
import ./line { Clause, Line, Step, is_allowed_alone }
import ./money { Amount, Usd }
import ./terms { Cause, Deductible, Limit, Loss, Terms }

pub type Settlement { pub readonly lines: List<Line> }

pub fn Settlement.cost(self) -> Usd { @lines.sum(line => line.loss.cost) }

pub fn Settlement.payout(self) -> Usd { @lines.sum(line => line.paid) }

// This adds up the cuts, and isn't just the cost less the payout.
pub fn Settlement.own_loss(self) -> Usd {
  claim @payout() + result == @cost()
  claim 0 <= result <= @cost()

  @lines.sum(line => line.own_loss())
}

pub fn Settlement.cut_at(self, step: Step) -> Usd { @lines.sum(line => line.cut_at(step)) }

// The total that a limit is judged by.
pub spec fn paid_within(lines: [Line], scope: Scope) -> Usd {
  lines.sum(line => if lies_in(line.loss.category, scope) { line.paid } else { 0 })
}

pub fn total_in(lines: [Line], scope: Scope) -> Usd {
  claim result == paid_within(lines, scope)

  lines.sum(line => if scope.has(line.loss.category) { line.paid } else { 0 })
}

pub fn settle(terms: Terms, cause: Cause, losses: [Loss]) -> Settlement {
  claim result.lines.map(line => line.loss) == losses
  claim every line in result.lines { is_allowed_alone(terms, cause, line.loss, line.paid) }
  claim every limit in terms.limits { paid_within(result.lines, limit.scope) <= limit.amount }

  var lines = losses.map(loss => Line.assess(terms, cause, loss))
  apply_limits(edit lines, terms.limits.sorted_by(limit => Int(Clause.limit(limit).step())))
  apply_deductibles(edit lines, terms.deductibles)
  Settlement { lines }
}

// The same losses, with no more paid for any of them, or for any scope. So a later step can't undo
// a limit that an earlier one has met.
spec fn is_trimmed(after: [Line], before: [Line]) -> Bool {
  after.size == before.size
    and every i in 0..before.size {
      after[i].loss == before[i].loss and after[i].paid <= before[i].paid
    }
    and every scope: Scope { paid_within(after, scope) <= paid_within(before, scope) }
}

fn apply_limits(edit lines: List<Line>, limits: [Limit]) {
  claim is_trimmed(lines, old lines)
  claim every limit in limits { paid_within(lines, limit.scope) <= limit.amount }

  for limit in limits { apply_limit(edit lines, limit) }
}

fn apply_limit(edit lines: List<Line>, limit: Limit) {
  claim is_trimmed(lines, old lines)
  claim paid_within(lines, limit.scope) == min(paid_within(old lines, limit.scope), limit.amount)

  excess = total_in(lines, limit.scope) - limit.amount
  share_cut(edit lines, limit.scope, :limit(limit), max(excess, 0))
}

fn apply_deductibles(edit lines: List<Line>, deductibles: [Deductible]) {
  claim is_trimmed(lines, old lines)

  for deductible in deductibles { apply_deductible(edit lines, deductible) }
}

// A deductible is taken once for its section, and never takes a payout below nothing.
fn apply_deductible(edit lines: List<Line>, deductible: Deductible) {
  spec section = Scope.section(deductible.section)
  claim is_trimmed(lines, old lines)
  claim paid_within(lines, section) == max(paid_within(old lines, section) - deductible.amount, 0)

  scope = Scope.section(deductible.section)
  cut = min(deductible.amount, total_in(lines, scope))
  share_cut(edit lines, scope, :deductible(deductible), cut)
}

// Shares a cut among the lines in scope, in proportion to what each has left. It's the running
// total that's rounded, so the shares add up to the cut exactly.
fn share_cut(edit lines: List<Line>, scope: Scope, clause: Clause, cut: Amount) {
  proved require cut <= paid_within(lines, scope)
  claim is_trimmed(lines, old lines)
  claim paid_within(lines, scope) == paid_within(old lines, scope) - cut
  claim every i, line in old lines { lies_in(line.loss.category, scope) or lines[i] == line }

  if cut == 0 { return }
  whole = total_in(lines, scope)
  var seen: Amount = 0, taken: Amount = 0
  for at in 0..lines.size {
    // What's been taken so far is the share of the cut that falls on the lines seen so far.
    invariant seen == paid_within((old lines)[..at], scope) and taken == portion(cut, seen, whole)
    invariant paid_within(lines, scope) == whole - taken

    if not scope.has(lines[at].loss.category) { continue }
    seen += lines[at].paid
    share = portion(cut, seen, whole) - taken
    lines[at].cut(clause, share)
    taken += share
  }
}

fn portion(amount: Amount, part: Amount, whole: Amount) -> Amount {
  Usd.units(Int(i128(amount.units) * part.units / whole.units))
}

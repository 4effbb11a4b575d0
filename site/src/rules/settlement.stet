// Works a whole claim through a policy's terms, from the innermost limit to the outermost.
import ./categories { Category, Group, Scope, Section, lies_in }
import ./due {
  categories_in, deducted, due, due_alone, due_for_category, due_for_group, due_for_section,
  due_inside, groups_in, limited, ungrouped_in,
}
import ./line { Clause, Line, Step, is_allowed_alone, is_binding }
import ./money { Amount, Usd }
import ./terms { Cause, Deductible, Limit, Loss, Terms }

pub type Settlement { pub readonly lines: List<Line> }

pub fn Settlement.joined(parts: [Settlement]) -> Settlement {
  Settlement { lines: parts.flat_map(part => part.lines) }
}

pub fn Settlement.cost(self) -> Usd { @lines.sum(line => line.loss.total()) }

pub fn Settlement.payout(self) -> Usd {
  claim result == paid_in_all(@lines)

  @lines.sum(line => line.paid)
}

// This adds up the cuts, and isn't just the cost less the payout.
pub fn Settlement.own_loss(self) -> Usd {
  claim @payout() + result == @cost()
  claim 0 <= result <= @cost()
  claim result == cut_in_all(@lines)

  @lines.sum(line => line.own_loss())
}

pub fn Settlement.cut_at(self, step: Step) -> Usd { @lines.sum(line => line.cut_at(step)) }

pub spec fn paid_in_all(lines: [Line]) -> Usd { lines.sum(line => line.paid) }

pub spec fn cut_in_all(lines: [Line]) -> Usd { lines.sum(line => line.cuts.sum(cut => cut.amount)) }

// The total that a limit is judged by.
pub spec fn paid_within(lines: [Line], scope: Scope) -> Usd {
  lines.sum(line => if lies_in(line.loss.category, scope) { line.paid } else { 0 })
}

pub fn total_in(lines: [Line], scope: Scope) -> Usd {
  claim result == paid_within(lines, scope)

  lines.sum(line => if scope.has(line.loss.category) { line.paid } else { 0 })
}

pub spec fn is_cut_by_the_terms(lines: [Line], terms: Terms, cause: Cause) -> Bool {
  every line in lines {
    every cut in line.cuts { is_binding(cut.clause, terms, cause, line.loss) }
  }
}

pub fn settle(terms: Terms, cause: Cause, losses: [Loss]) -> Settlement {
  claim result.lines.map(line => line.loss) == losses
  claim paid_in_all(result.lines) + cut_in_all(result.lines) == losses.sum(loss => loss.total())
  claim every line in result.lines { is_allowed_alone(terms, cause, line.loss, line.paid) }
  claim every limit in terms.limits { paid_within(result.lines, limit.scope) <= limit.amount }

  // It pays just what's due, for each section and in all.
  claim every section: Section {
    paid_within(result.lines, :section(section)) == due_for_section(terms, cause, losses, section)
  }

  claim paid_in_all(result.lines) == due(terms, cause, losses)

  // Nothing is cut from a thing under a clause that's made up, or that's about other things.
  claim is_cut_by_the_terms(result.lines, terms, cause)

  // After each step, the boxes of the next size up hold what's due for them.
  var lines = losses.map(loss => Line.assess(terms, cause, loss))
  prove every category: Category {
    paid_within(lines, :category(category))
      == losses.sum(it => if it.category == category { due_alone(terms, cause, it) } else { 0 })
  }

  apply_limits(edit lines, terms.limits, :category_caps)
  prove is_cut_by_the_terms(lines, terms, cause)
  prove every category: Category {
    paid_within(lines, :category(category)) == due_for_category(terms, cause, losses, category)
  }

  proof boxes_add_up(lines)
  apply_limits(edit lines, terms.limits, :shared_caps)
  prove is_cut_by_the_terms(lines, terms, cause)
  prove every group: Group {
    paid_within(lines, :group(group)) == due_for_group(terms, cause, losses, group)
  }

  proof boxes_add_up(lines)
  prove every section: Section {
    paid_within(lines, :section(section)) == due_inside(terms, cause, losses, section)
  }

  apply_limits(edit lines, terms.limits, :headline_limits)
  prove is_cut_by_the_terms(lines, terms, cause)
  apply_deductibles(edit lines, terms.deductibles)
  proof boxes_add_up(lines)
  proof cents_add_up(lines, losses)
  Settlement { lines }
}

// The step at which a limit on this scope is applied.
spec fn step_for(scope: Scope) -> Step {
  match scope {
    :category(_) => :category_caps
    :group(_) => :shared_caps
    :section(_) => :headline_limits
  }
}

spec fn are_apart(a: Scope, b: Scope) -> Bool {
  every category: Category { not (lies_in(category, a) and lies_in(category, b)) }
}

// The same losses, with no more paid for any of them, or for any scope. So a later step can't undo
// a limit that an earlier one has met.
spec fn is_trimmed(after: [Line], before: [Line]) -> Bool {
  after.size == before.size
    and every i in 0..before.size {
      after[i].loss == before[i].loss and after[i].paid <= before[i].paid
    }
    and every scope: Scope { paid_within(after, scope) <= paid_within(before, scope) }
}

// Each cut that wasn't there before is under one of these clauses, and is to a line in its scope.
spec fn is_cut_only_under(
  after: [Line],
  before: [Line],
  limits: [Limit],
  deductibles: [Deductible],
) -> Bool {
  after.size == before.size and every i, line in after {
    every cut in line.cuts {
      before[i].cuts.has(cut) or match cut.clause {
        :limit(it) => limits.has(it) and lies_in(line.loss.category, it.scope)
        :deductible(it) => deductibles.has(it) and lies_in(line.loss.category, :section(it.section))
        else => false
      }
    }
  }
}

// Applies the limits that belong to one step. Their boxes don't overlap, so any order will do.
fn apply_limits(edit lines: List<Line>, limits: [Limit], step: Step) {
  claim is_trimmed(lines, old lines)
  claim is_cut_only_under(lines, old lines, limits, [])
  claim every scope: Scope {
    if step_for(scope) == step {
      paid_within(lines, scope) == limited(paid_within(old lines, scope), limits, scope)
    }
  }

  claim if step == :shared_caps {
    every category: Category {
      if category.group is none {
        paid_within(lines, :category(category)) == paid_within(old lines, :category(category))
      }
    }
  }

  for limit in limits {
    if Clause.limit(limit).step() == step { apply_limit(edit lines, limit) }
  }
}

fn apply_limit(edit lines: List<Line>, limit: Limit) {
  claim is_trimmed(lines, old lines)
  claim is_cut_only_under(lines, old lines, [limit], [])
  claim paid_within(lines, limit.scope) == min(paid_within(old lines, limit.scope), limit.amount)
  claim every other: Scope {
    if are_apart(other, limit.scope) { paid_within(lines, other) == paid_within(old lines, other) }
  }

  excess = total_in(lines, limit.scope) - limit.amount
  share_cut(edit lines, limit.scope, :limit(limit), max(excess, 0))
}

fn apply_deductibles(edit lines: List<Line>, deductibles: [Deductible]) {
  claim is_trimmed(lines, old lines)
  claim is_cut_only_under(lines, old lines, [], deductibles)
  claim every section: Section {
    paid_within(lines, :section(section))
      == deducted(paid_within(old lines, :section(section)), deductibles, section)
  }

  for at, deductible in deductibles {
    invariant every section: Section {
      paid_within(lines, :section(section))
        == deducted(paid_within(old lines, :section(section)), deductibles[..at], section)
    }

    apply_deductible(edit lines, deductible)
  }
}

// A deductible is taken once for its section, and never takes a payout below nothing.
fn apply_deductible(edit lines: List<Line>, deductible: Deductible) {
  spec section = Scope.section(deductible.section)
  claim is_trimmed(lines, old lines)
  claim is_cut_only_under(lines, old lines, [], [deductible])
  claim paid_within(lines, section) == max(paid_within(old lines, section) - deductible.amount, 0)
  claim every other: Scope {
    if are_apart(other, section) { paid_within(lines, other) == paid_within(old lines, other) }
  }

  scope = Scope.section(deductible.section)
  cut = min(deductible.amount, total_in(lines, scope))
  share_cut(edit lines, scope, :deductible(deductible), cut)
}

// Shares a cut among the lines in scope, in proportion to what each has left. It's the running
// total that's rounded, so the shares add up to the cut exactly.
fn share_cut(edit lines: List<Line>, scope: Scope, clause: Clause, cut: Amount) {
  proved require cut <= paid_within(lines, scope)
  claim is_trimmed(lines, old lines)
  claim paid_within(lines, scope) == paid_within(old lines, scope) - cut
  claim every i, line in old lines { lies_in(line.loss.category, scope) or lines[i] == line }
  claim every other: Scope {
    if are_apart(other, scope) { paid_within(lines, other) == paid_within(old lines, other) }
  }

  claim every i, line in lines {
    every made in line.cuts { (old lines)[i].cuts.has(made) or made.clause == clause }
  }

  // Each line's share is less than a cent from its exact proportion.
  claim every i, line in old lines {
    if cut > 0 and lies_in(line.loss.category, scope) {
      is_fair_share(line.paid - lines[i].paid, cut, line.paid, paid_within(old lines, scope))
    }
  }

  if cut == 0 { return }
  whole = total_in(lines, scope)
  var seen: Amount = 0, taken: Amount = 0
  for at in 0..lines.size {
    // What's been taken so far is the share of the cut that falls on the lines seen so far.
    invariant seen == paid_within((old lines)[..at], scope) and taken == portion(cut, seen, whole)
    invariant paid_within(lines, scope) == whole - taken

    if not scope.has(lines[at].loss.category) { continue }
    seen += lines[at].paid
    share = portion(cut, seen, whole) - taken
    lines[at].cut(clause, share)
    taken += share
  }
}

spec fn is_fair_share(share: Usd, cut: Usd, part: Usd, whole: Usd) -> Bool {
  -whole.units < share.units * whole.units - cut.units * part.units < whole.units
}

fn portion(amount: Amount, part: Amount, whole: Amount) -> Amount {
  Usd.units(Int(i128(amount.units) * part.units / whole.units))
}

// Every line is in just one box of each size.
proof fn boxes_add_up(lines: [Line]) {
  claim every group: Group {
    paid_within(lines, :group(group))
      == categories_in(group).sum(it => paid_within(lines, :category(it)))
  }

  claim every section: Section {
    paid_within(lines, :section(section))
      == groups_in(section).sum(it => paid_within(lines, :group(it)))
        + ungrouped_in(section).sum(it => paid_within(lines, :category(it)))
  }

  claim paid_in_all(lines) == Section.all.sum(it => paid_within(lines, :section(it)))
}

proof fn cents_add_up(lines: [Line], losses: [Loss]) {
  require lines.map(line => line.loss) == losses
  claim paid_in_all(lines) + cut_in_all(lines) == losses.sum(loss => loss.total())
}

// The same things, as if she had entered each as a belonging of its own.
spec fn one_by_one(losses: [Loss]) -> [Loss] {
  losses.flat_map(loss => range_list(0, loss.count).map(_ => Loss { ..loss, count: 1 }))
}

// It holds under any terms, so also under what a bad trip has left of them.
pub proof fn several_are_paid_as_if_apart(
  terms: Terms,
  cause: Cause,
  losses: [Loss],
  apart: [Loss],
) {
  require apart == one_by_one(losses)
  claim if settle(terms, cause, losses) returns together
      and settle(terms, cause, apart) returns singly {
    paid_in_all(together.lines) == paid_in_all(singly.lines)
      and cut_in_all(together.lines) == cut_in_all(singly.lines)
      and every section: Section {
        paid_within(together.lines, :section(section))
          == paid_within(singly.lines, :section(section))
      }
  }

  splitting_changes_no_sum(terms, cause, losses)
  prove every category: Category {
    due_for_category(terms, cause, apart, category)
      == due_for_category(terms, cause, losses, category)
  }

  prove every section: Section {
    due_for_section(terms, cause, apart, section) == due_for_section(terms, cause, losses, section)
  }
}

// What's due is worked out from these sums alone. The proof splits one loss at a time, from the
// end.
proof fn splitting_changes_no_sum(terms: Terms, cause: Cause, losses: [Loss]) {
  claim one_by_one(losses).sum(it => it.total()) == losses.sum(it => it.total())
  claim every category: Category {
    one_by_one(losses)
        .sum(it => if it.category == category { due_alone(terms, cause, it) } else { 0 })
      == losses.sum(it => if it.category == category { due_alone(terms, cause, it) } else { 0 })
  }

  if losses.last() is some(last) {
    rest = losses[..losses.size - 1]
    splitting_changes_no_sum(terms, cause, rest)
    one = Loss { ..last, count: 1 }
    prove one_by_one(losses) == one_by_one(rest) + range_list(0, last.count).map(_ => one)
    prove due_alone(terms, cause, last) == due_alone(terms, cause, one) * last.count
    prove range_list(0, last.count).map(_ => one).sum(it => it.total()) == last.total()
    prove every category: Category {
      range_list(0, last.count)
          .map(_ => one)
          .sum(it => if it.category == category { due_alone(terms, cause, it) } else { 0 })
        == if last.category == category { due_alone(terms, cause, last) } else { 0 }
    }
  }
}

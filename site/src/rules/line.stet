// One line of a claim: a loss, what the policy's terms have cut from it, and what's left to pay.
import ./categories { lies_in }
import ./due { due_alone }
import ./money { Amount, Usd }
import ./terms {
  Cause, Deductible, Exclusion, Limit, Loss, Percent, Terms, depreciated_value, percent_lost,
  rules_out,
}

// The steps of a claim, in the order that they're taken.
pub table Step    | label: Str        | meaning: Str {
  exclusions      | "Exclusions"      | "not covered at all"
  depreciation    | "Depreciation"    | "value lost with age"
  item_caps       | "Item caps"       | "the most for any one thing"
  category_caps   | "Category caps"   | "the most for one kind of thing"
  shared_caps     | "Shared caps"     | "the most for several kinds together"
  headline_limits | "Headline limits" | "the figure that's advertised"
  deductibles     | "Deductibles"     | "the part you always pay"
}

// The term of the policy that a cut was made under.
pub type Clause =
  | exclusion(Exclusion)
  | depreciation(Percent)
  | item_cap(Limit)
  | limit(Limit)
  | deductible(Deductible)

pub data Cut { clause: Clause, amount: Amount }

pub type Line { pub readonly loss: Loss, pub readonly cuts: List<Cut>, pub readonly paid: Amount }
  // Every cent of the cost is either paid, or cut under a clause that can be shown to her.
  claim @paid + @cuts.sum(cut => cut.amount) == @loss.total()

pub fn Clause.step(self) -> Step {
  match self {
    :exclusion(_) => :exclusions
    :depreciation(_) => :depreciation
    :item_cap(_) => :item_caps
    :limit(limit) => match limit.scope {
      :category(_) => :category_caps
      :group(_) => :shared_caps
      :section(_) => :headline_limits
    }
    :deductible(_) => :deductibles
  }
}

// What the terms allow for a loss, with all its things, before it has to share any limit with
// others.
pub spec fn is_allowed_alone(terms: Terms, cause: Cause, loss: Loss, paid: Usd) -> Bool {
  is_excluded = any exclusion in terms.exclusions { rules_out(exclusion, cause, loss.category) }
  is_under_caps = every cap in terms.item_caps {
    if lies_in(loss.category, cap.scope) { paid <= cap.amount * loss.count }
  }

  is_under_caps
    and paid <= depreciated_value(terms.depreciation, loss) * loss.count
    and if is_excluded { paid == 0 }
}

// True if the clause is one of the policy's own, and applies to this loss.
pub spec fn is_binding(clause: Clause, terms: Terms, cause: Cause, loss: Loss) -> Bool {
  match clause {
    :exclusion(it) => terms.exclusions.has(it) and rules_out(it, cause, loss.category)
    :depreciation(percent) => percent == percent_lost(terms.depreciation, loss)
    :item_cap(it) => terms.item_caps.has(it) and lies_in(loss.category, it.scope)
    :limit(it) => terms.limits.has(it) and lies_in(loss.category, it.scope)
    :deductible(it) => terms.deductibles.has(it) and lies_in(loss.category, :section(it.section))
  }
}

// Takes each thing in a loss through the exclusions, depreciation and item caps.
pub fn Line.assess(terms: Terms, cause: Cause, loss: Loss) -> Line {
  claim result.loss == loss
  claim result.paid == due_alone(terms, cause, loss)
  claim every cut in result.cuts { is_binding(cut.clause, terms, cause, loss) }

  // It's the most that those terms allow.
  claim is_allowed_alone(terms, cause, loss, result.paid)
  claim not is_allowed_alone(terms, cause, loss, result.paid + 0.01)

  var line = Line { loss, cuts: [], paid: loss.total() }
  if terms.exclusions.first_where(it => it.applies_to(cause, loss.category)) is some(exclusion) {
    line.cut(:exclusion(exclusion), loss.total())
    return line
  }

  wear = terms.depreciation
  line.cut(:depreciation(wear.percent_off(loss)), wear.amount_off(loss) * loss.count)
  value = loss.cost - wear.amount_off(loss)
  if terms.tightest_item_cap(loss.category) is some(cap) and value > cap.amount {
    line.cut(:item_cap(cap), (value - cap.amount) * loss.count)
  }

  line
}

pub fn Line.cut(edit self, clause: Clause, amount: Amount) {
  proved require amount <= @paid

  if amount == 0 { return }
  @cuts.push(Cut { clause, amount })
  @paid -= amount
}

pub fn Line.own_loss(self) -> Usd { @cuts.sum(cut => cut.amount) }

pub fn Line.cut_at(self, step: Step) -> Usd {
  @cuts.sum(cut => if cut.clause.step() == step { cut.amount } else { 0 })
}

// How the traveler has narrowed down the policies. It's saved apart from her plan.
import storage
import ./planner
import ./rules/comparison
import ./rules/finalists { Choices }
import ./rules/money { Amount }

live saved = storage.slot("choices", Choices {})

pub live bearable = @saved.value.bearable
pub live shortlist = comparison.shortlist(planner.quotes, @bearable)
pub live finalists = @saved.value.finalists(@shortlist)

pub fn set_bearable(amount: Amount) { @saved.change(it => it.bearable = amount) }

pub fn pick(name: Str, is_finalist: Bool) {
  shortlisted = @shortlist
  @saved.change(it => it.pick(shortlisted, name, is_finalist))
}

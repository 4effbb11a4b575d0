// How the traveler has narrowed down the policies. It's saved apart from her plan.
import json { Json }
import storage
import ./planner
import ./rules/comparison
import ./rules/money { Amount }

data Choices { bearable: Amount = 2500, picks: List<Text>? = none }
Choices is Json

live saved = storage.slot("choices", Choices {})

pub live bearable = @saved.value.bearable
pub live shortlist = comparison.shortlist(planner.quotes, @bearable)
pub live finalists = comparison.finalists(@shortlist, @saved.value.picks)

pub fn set_bearable(amount: Amount) { @saved.change(it => it.bearable = amount) }

pub fn pick(name: Str, is_finalist: Bool) {
  var names = @finalists.map(quote => quote.policy.name).filter(it => it != name)
  if is_finalist { names.push(name) }
  @saved.change(it => it.picks = names)
}

// How the traveler has narrowed down the policies. It's saved apart from her plan.
import json { Json }
import storage
import ./planner
import ./rules/comparison
import ./rules/money { Amount }

data Choices { bearable: Amount = 2500 }
Choices is Json

live saved = storage.slot("choices", Choices {})

pub live bearable = @saved.value.bearable
pub live shortlist = comparison.shortlist(planner.quotes, @bearable)

pub fn set_bearable(amount: Amount) { @saved.change(it => it.bearable = amount) }

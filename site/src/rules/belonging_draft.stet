// A belonging as it stands in its form, where a number may still be blank or out of range.
import unicode
import ./categories { Category }
import ./money { cost_range }
import ./plan { Belonging }
import ./terms { max_age, max_count }
import ./typed { read_age, read_cost, read_count }

pub data BelongingDraft {
  original: Belonging? = none,  // A new one has none.
  name: Text = "",
  category: Category = :electronics,
  cost: Text = "",
  age: Text = "",
  count: Text = "1",
}

pub fn BelongingDraft.of(thing: Belonging) -> BelongingDraft {
  BelongingDraft {
    original: thing,
    name: thing.name,
    category: thing.category,
    cost: "{thing.cost}",
    age: "{thing.age}",
    count: "{thing.count}",
  }
}

pub data Refusal { sentence: Text }

// It fails with the first reason that it can't be saved.
pub fn BelongingDraft.finished(self, id: Int, decimal_mark: Str) -> Belonging {
  name: Text = unicode.trim(@name)
  if name.is_empty() { fail Refusal { sentence: "Give it a name." } }
  count = read_count(@count) else fail Refusal {
    sentence: "Say how many you have, as a whole number from 1 to {max_count}.",
  }

  cost = read_cost(@cost, decimal_mark)
    else fail Refusal { sentence: "Say what it would cost to replace, {cost_range}." }
  age = read_age(@age) else fail Refusal { sentence: "Enter from 0 to {max_age} whole years." }
  Belonging { id, name, category: @category, cost, age, count }
}

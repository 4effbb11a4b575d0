// What the traveler has entered, which is saved in the browser, and all that follows from it.
import locale
import storage
import time
import ./rules/catalog
import ./rules/comparison
import ./rules/example { example_plan }
import ./rules/plan { Plan }

var today = locale.local_date(Clock.now()) else time.date(Clock.now())

live saved = storage.slot("plan", example_plan(@today))

pub live plan = @saved.value
pub live quotes = comparison.quotes_for(catalog.policies, @plan)
pub live dropped = comparison.dropped_for(catalog.policies, @plan)

// Other files change the plan only through here. Another tab may have changed it since it was
// drawn, so find a row by its id.
pub fn change(make_change: pure fn(edit Plan)) { @saved.change(it => make_change(edit it)) }

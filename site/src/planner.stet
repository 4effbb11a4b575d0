// What the traveler has entered, which is saved in the browser, and all that follows from it.
import locale
import storage
import time
import ./rules/catalog
import ./rules/comparison
import ./rules/example { example_plan }

var today = locale.local_date(Clock.now()) else time.date(Clock.now())

live saved = storage.slot("plan", example_plan(@today))

pub live plan = @saved.value
pub live quotes = comparison.quotes_for(catalog.policies, @plan)
pub live dropped = comparison.dropped_for(catalog.policies, @plan)

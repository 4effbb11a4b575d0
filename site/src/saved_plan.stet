// Which of the browser's saves is her plan.
import storage
import ./rules/plan { Plan }

// `on.outside_change` runs when the plan was changed by anything else, such as another tab.
pub helper saved_plan(example: Plan, on.outside_change) {
  // This area outlasts a killed browser.
  live newest = storage.slot("plan", example, area: :unsent, on.outside_change: on.outside_change())

  // Earlier versions of the page kept the plan here. It stands in while there's no newer save at
  // all.
  live earlier = storage.slot("plan", example)

  pub live plan = @newest.found else if @newest.is_unreadable { example } else { @earlier.value }

  pub live is_unreadable =
    @newest.is_unreadable or (@earlier.is_unreadable and @newest.found is none)

  // A tab that was asleep may not have heard of the latest save.
  pub fn read_again() { @newest.read_again() }

  // The slot's default can't depend on whether the slot is unreadable, so this gives it the plan
  // that stands in.
  pub fn change<R: Owned>(make_change: pure fn(edit Plan) -> R) -> R {
    read_again()
    stand_in: Plan? = if @newest.found is none { @plan } else { none }
    @newest.change(it => {
      if stand_in is some(shown) { it = copy shown }
      make_change(edit it)
    })
  }
}

// The three parts of her plan, a tab for each.
import icons { Icon }
import widgets/dialog
import widgets/tabs
import ../planner
import ./belongings { Belongings }
import ./itinerary { Itinerary }
import ./mishaps { Mishaps }

table Part   | label: Str {
  trip       | "Trip"
  belongings | "Belongings"
  mishaps    | "Mishaps"
}

pub view PlanPanel() {
  var part = Part.trip

  fn start_blank() {
    if await may_replace_plan("Start blank?") {
      planner.start_blank()
      @part = :trip
    }
  }

  <aside class="sheet" aria-label="Your plan">
    <header>
      <h2>"Your plan"</h2>
      if planner.is_example { <span class="badge warning">"Example"</span> }
      <button
        class="icon ghost end"
        aria-label="Undo"
        data-tip="Undo"
        disabled={not planner.can_undo}
        on.click={planner.undo_change()}
      >
        <Icon name={icons.undo_2}/>
      </button>
      <button
        class="icon ghost"
        aria-label="Redo"
        data-tip="Redo"
        disabled={not planner.can_redo}
        on.click={planner.redo_change()}
      >
        <Icon name={icons.redo_2}/>
      </button>
    </header>
    if planner.is_unreadable {
      shown = if planner.is_example { "the example" } else { "the one that this tab had open" }
      <p class="alert warning unreadable" role="alert">
        "Your saved plan couldn't be read, so this is {shown}. Any change here will take its place."
      </p>
    }
    <tabs.Tabs
      id="plan"
      aria-label="Your plan"
      items={Part.all}
      selected={@part}
      on.select={@part = value}
    >
      view label(item) {
        {item.label} " " <small aria-hidden="true">"{count_in(item)}"</small>
      }
    </tabs.Tabs>
    <tabs.Panel id="plan">
      match @part {
        :trip => <Itinerary/>
        :belongings => <Belongings/>
        :mishaps => <Mishaps/>
      }
    </tabs.Panel>
    <footer>
      <button class="link" on.click={await start_blank()}>"Start blank"</button>
      if not planner.is_example {
        <button
          class="link"
          on.click={if await may_replace_plan("Load the example?") { planner.load_example() }}
        >
          "Load the example"
        </button>
      }
    </footer>
  </aside>
}

fn count_in(part: Part) -> Int {
  match part {
    :trip => planner.plan.trip.stops.size
    :belongings => planner.plan.belongings.size
    :mishaps => planner.plan.mishaps.size
  }
}

// Undo doesn't outlast a reload, so it asks before throwing away anything of her own.
fn may_replace_plan(question: Str) -> Bool {
  if planner.is_example or Part.all.all(part => count_in(part) == 0) { return true }
  await dialog.confirm(
    question,
    detail: "This replaces your trip, your belongings and your mishaps.",
    accept: "Replace",
    is_destructive: true,
  )
}

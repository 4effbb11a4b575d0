// The three parts of her plan, a tab for each.
import widgets/tabs
import ./belongings { Belongings }
import ./itinerary { Itinerary }
import ./mishaps { Mishaps }

table Part   | label: Str {
  trip       | "Trip"
  belongings | "Belongings"
  mishaps    | "Mishaps"
}

pub view PlanPanel() {
  var part = Part.trip

  <aside class="sheet" aria-label="Your plan">
    <h2>"Your plan"</h2>
    <tabs.Tabs
      id="plan"
      aria-label="Your plan"
      items={Part.all}
      selected={@part}
      on.select={@part = value}
    >
      view label(item) { {item.label} }
    </tabs.Tabs>
    <tabs.Panel id="plan">
      match @part {
        :trip => <Itinerary/>
        :belongings => <Belongings/>
        :mishaps => <Mishaps/>
      }
    </tabs.Panel>
  </aside>
}

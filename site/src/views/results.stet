// The page's answer, from the shortest version of it to the longest.
import ../choices
import ../planner
import ../rules/catalog
import ../rules/comparison
import ../rules/headline { check_biggest_headline }
import ../rules/money { brief }
import ./dropped { DroppedPolicies }
import ./line_by_line { LineByLine }
import ./loss_chart { LossChart }
import ./policy_sheet { PolicyName }
import ./shortlist { Shortlist }

pub view Results() {
  <main>
    if planner.plan.trip.stops.is_empty() {
      <section class="verdict" aria-label="Summary">
        <p class="answer">"Add a stop to your trip, and you'll see which policies cover it."</p>
      </section>
    } else {
      <Verdict/>
      if not planner.quotes.is_empty() and not planner.plan.mishaps.is_empty() { <LossChart/> }
      if not choices.shortlist.is_empty() {
        <Shortlist/>
        if not planner.plan.mishaps.is_empty() { <LineByLine/> }
      }
      if not planner.dropped.is_empty() { <DroppedPolicies/> }
    }
    <footer class="muted">
      "These policies are made up, and none of this is advice. What you enter stays in this browser."
    </footer>
  </main>
}

view Verdict() {
  <section class="verdict" aria-label="Summary">
    <p class="answer" role="status"><Answer/></p>
    <ol class="funnel">
      <li><b>"{catalog.policies.size}"</b>" policies tried"</li>
      <li><b>"{planner.quotes.size}"</b>" for your whole trip"</li>
      if not planner.plan.mishaps.is_empty() {
        <li><b>"{choices.shortlist.size}"</b>" you could bear"</li>
      }
    </ol>
    if check_biggest_headline(planner.quotes, planner.plan) is some(found) {
      <p class="catch">
        <PolicyName policy={found.policy}/>
        " has the biggest baggage limit for your trip, {brief(found.headline)}. "
        "For the {brief(found.cost)} of belongings in “{found.mishap_title}”, it pays "
        <b>{brief(found.paid)}</b>
        "."
      </p>
    }
  </section>
}

view Answer() {
  if choices.shortlist.first() is some(cheapest) {
    <em>{cheapest.policy.name}</em>
    if planner.plan.mishaps.is_empty() {
      " is the cheapest for this trip, at {brief(cheapest.price)}. Add a mishap to see what it would pay."
    } else {
      worst = if cheapest.is_bad_trip_worst() { "bad trip" } else { "worst mishap" }
      " is the cheapest you could bear, at {brief(cheapest.price)}. Your {worst} would leave you "
      <em>{brief(cheapest.worst_loss())}</em>
      " out of pocket."
    }
  } else if comparison.nearest(planner.quotes) is some(nearest) {
    "No policy keeps your loss within {brief(choices.bearable)}. The nearest is "
    <em>{nearest.policy.name}</em>
    ", which could leave you "
    <em>{brief(nearest.worst_loss())}</em>
    if nearest.is_bad_trip_worst() { " out of pocket on your bad trip." } else { " out of pocket." }
  } else {
    "No policy covers the whole of this trip. Each one's reason is below."
  }
}

// The policies that miss a part of the trip, each with a strip of its days and the reasons.
import ../planner
import ../rules/comparison { Dropped }
import ../rules/cover { missed_days, runs_of }
import ../rules/wording { reason_text }
import ./dates { date_span }
import ./policy_sheet { PolicyName }

live day_count = planner.plan.trip.day_count()

pub view DroppedPolicies() {
  <section id="dropped" class="sheet">
    <hgroup>
      <h2>"Dropped for missing part of your trip"</h2>
      <p>
        "A mishap can come on any day, so one day without cover is enough to rule a policy out."
      </p>
    </hgroup>
    <ul class="cards">
      for dropped in planner.dropped key dropped.policy.name { <Card dropped={dropped}/> }
    </ul>
  </section>
}

view Card(dropped: Dropped) {
  live missed = missed_days(dropped.gaps)

  <li>
    <div class="title">
      <h3><PolicyName policy={dropped.policy}/></h3>
      <span class="count">"Misses {@missed.size} of {@day_count.with_noun("day", "days")}"</span>
    </div>
    // On a long trip, lines between the days would hide the days themselves.
    <div
      class="strip"
      class.ruled={@day_count <= 45}
      style.--days="{@day_count}"
      aria-hidden="true"
    >
      for i, (first, last) in runs_of(@missed) key i {
        <div style.left="{percent_at(first)}%" style.width="{percent_at(last - first + 1)}%"></div>
      }
    </div>
    <ul class="reasons">
      for i, gap in dropped.gaps key i {
        <li>
          <span>{reason_text(gap.reason, dropped.policy.cover)}</span>
          <small>{dates_of(gap.days)}</small>
        </li>
      }
    </ul>
  </li>
}

fn percent_at(days: Int) -> F64 { F64(days) * 100.0 / F64(@day_count) }

fn dates_of(days: [Int]) -> Text {
  runs_of(Set.of(days)).map(((first, last)) => date_span(planner.plan.trip, first, last)).join(", ")
}

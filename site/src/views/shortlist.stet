// The policies that she could bear, with what each mishap would cost her under each.
import fields
import extra/data_table
import ../choices
import ../planner
import ../rules/comparison { Quote }
import ../rules/money { Usd, brief }
import ../rules/policy { Policy }
import ../rules/settlement { Settlement }
import ../rules/topic { Topic }
import ./policy_sheet { PolicyName }

// The table sorts by these fields.
data Row { name: Text, price: Usd, worst: Usd }
Row is fields.Fields

fn row_for(quote: Quote) -> Row {
  Row { name: quote.policy.name, price: quote.price, worst: quote.worst_loss() }
}

// The table knows each column by a text.
fn field_for(topic: Topic) -> Text {
  if topic is :mishap(position, _, _) { "mishap-{position}" } else { "bad-trip" }
}

// The bad trip comes before the mishaps, so that a long list of them can't push it out of view.
live topics_by_field =
  Map.of(planner.topics.sorted_by(it => it != :bad_trip), it => (field_for(it), it))

live columns = {
  var all: List<data_table.Column> = [
    data_table.column("name", "Policy"),
    data_table.column("price", "Price", numeric: true),
  ]
  if not planner.plan.mishaps.is_empty() {
    all.push(data_table.column("worst", "Worst loss", numeric: true))
  }

  for field, topic in @topics_by_field {
    all.push(data_table.column(field, topic.title(), numeric: true, has_data: false))
  }

  all
}

pub view Shortlist() {
  live table = data_table.table(
    choices.shortlist.map(row_for),
    row => row.name,
    @columns,
    default_sort: "price",
  )

  <section id="shortlist" class="sheet">
    <hgroup>
      <h2>"Your shortlist"</h2>
      <p>
        "What you'd pay yourself in each mishap, on top of the policy's price. Tick your finalists."
      </p>
    </hgroup>
    <data_table.Table table={@table} label="Shortlist" class="pin-first">
      view cell(row, field) {
        if choices.shortlist.first_where(it => it.policy.name == row.name) is some(quote) {
          <Cell quote={quote} field={field}/>
        }
      }
    </data_table.Table>
  </section>
}

view Cell(quote: Quote, field: Str) {
  match field {
    "name" => <Name policy={quote.policy}/>
    "price" => <span class="price">{brief(quote.price)}</span>
    "worst" => <b class="worst">{brief(quote.worst_loss())}</b>
    else => if @topics_by_field.get(field) is some(topic) {
      <Outcome settled={topic.settlement_in(quote)}/>
    }
  }
}

view Name(policy: Policy) {
  <div class="candidate">
    <input
      type="checkbox"
      aria-label="Compare {policy.name}"
      checked={choices.finalists.any(it => it.policy.name == policy.name)}
      on.change={choices.pick(policy.name, checked)}
    />
    <div class="policy"><b><PolicyName policy={policy}/></b><small>{policy.pitch}</small></div>
  </div>
}

view Outcome(settled: Settlement) {
  <div class="outcome">
    <span><small>"lose "</small><span class="loss">{brief(settled.own_loss())}</span></span>
    <div class="meter" aria-hidden="true">
      <div style.width="{money.percent_of(settled.payout(), settled.cost())}%"></div>
    </div>
    <small class="paid">"pays {brief(settled.payout())}"</small>
  </div>
}

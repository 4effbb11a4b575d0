// The form in which she assembles a mishap from her belongings and some bills.
import icons { Icon }
import unicode
import ../planner
import ../rules/categories { Category }
import ../rules/money { brief, cost_range }
import ../rules/plan { Bill, Mishap }
import ../rules/terms { Cause }
import ../rules/wording { counted }
import ./amounts { cost_in }
import ./forms { ChangedElsewhere, FormDialog }

// A row of the form, whose amount may still be blank or out of range.
data BillDraft { key id: Int, category: Category, cost: Text }

fn BillDraft.finished(self) -> Bill? { Bill { category: @category, cost: try cost_in(@cost) } }

fn drafts_of(bills: [Bill]) -> List<BillDraft> {
  List.filled_by(bills.size, i => BillDraft {
    id: i,
    category: bills[i].category,
    cost: "{bills[i].cost}",
  })
}

// A mishap that's new has the id 0.
pub view MishapForm(original: Mishap, on.close) {
  var title = original.title
  var cause = original.cause
  var belonging_ids = original.belonging_ids
  var bills = drafts_of(original.bills)
  var was_sent = false
  var is_outdated = false
  var may_replace = false

  live heading = if original.id == 0 { "Add a mishap" } else { "Edit a mishap" }
  live mishap = Mishap {
    id: original.id,
    title: unicode.trim(@title),
    cause: @cause,
    belonging_ids: @belonging_ids,
    bills: @bills.filter_map(bill => bill.finished()),
  }

  live is_changed = @title != original.title
    or @cause != original.cause
    or @belonging_ids.sorted() != original.belonging_ids.sorted()
    or @bills != drafts_of(original.bills)

  live cost = planner.plan.cost_of(@mishap)
  live problem: Text? = if @mishap.title.is_empty() {
    "Give it a name."
  } else if @mishap.bills.size < @bills.size {
    "Give each bill an amount {cost_range}, or remove it."
  } else if @cost == 0 {
    "Tick a belonging or add a bill."
  } else {
    none
  }

  fn save() {
    @was_sent = true
    if @problem is not none { return }
    finished = Mishap {
      ..@mishap,
      id: if original.id == 0 { planner.new_id() } else { original.id },
    }

    newest = copy planner.plan.mishaps.first_where(it => it.id == finished.id)
    seen = if @may_replace { newest } else { original }
    @is_outdated = not planner.change(plan => plan.save_mishap(finished, seen))
    if not @is_outdated { on.close() }
  }

  <FormDialog
    is_changed={@is_changed}
    class="wide-form"
    aria-label={@heading}
    on.close={on.close()}
  >
    <form on.submit={save()}>
      <h2>{@heading}</h2>
      <div class="pair">
        <label>"Name" <input autofocus maxlength="40" value={edit @title}/></label>
        <label>
          "What happened"
          <select value={edit @cause}>
            for choice in Cause.all { <option value={choice.name}>{choice.label}</option> }
          </select>
        </label>
      </div>
      <LostBelongings ids={edit @belonging_ids}/>
      <Bills bills={edit @bills}/>
      if @was_sent and @problem is some(message) {
        <p class="alert danger" role="alert">{message}</p>
      }
      if @is_outdated { <ChangedElsewhere may_replace={edit @may_replace}/> }
      <footer>
        <p class="total">"It would cost " <b>{brief(@cost)}</b></p>
        <button type="button" on.click={on.close()}>"Cancel"</button>
        <button class="primary">"Save"</button>
      </footer>
    </form>
  </FormDialog>
}

view LostBelongings(edit ids: List<Int>) {
  <fieldset>
    <legend>"What's lost or ruined"</legend>
    if planner.plan.belongings.is_empty() {
      <p class="muted">"Anything that you list under Belongings will be here to tick."</p>
    }
    <div class="things">
      for belonging in planner.plan.belongings {
        <label>
          <input
            type="checkbox"
            aria-label={belonging.name}
            checked={@ids.has(belonging.id)}
            on.change={
              @ids.retain(id => id != belonging.id)
              if checked { @ids.push(belonging.id) }
            }
          />
          <span>{counted(belonging.name, belonging.count)}</span>
          <small>{brief(belonging.total())}</small>
        </label>
      }
    </div>
  </fieldset>
}

view Bills(edit bills: List<BillDraft>) {
  fn add_bill() {
    id = (@bills.map(bill => bill.id).max() else 0) + 1
    @bills.push(BillDraft { id, category: :hospital, cost: "" })
    Window.focus("bill-{id}")
  }

  <fieldset tabindex="-1">
    <legend>"What you'd have to pay for"</legend>
    for i, bill in @bills {
      <div class="bill">
        <select
          id="bill-{bill.id}"
          aria-label="Kind of bill {i + 1}"
          value={edit @bills[i].category}
        >
          for choice in Category.all if choice.section != :baggage {
            <option value={choice.name}>{choice.label}</option>
          }
        </select>
        <div class="input">
          <span>"$"</span>
          <input
            inputmode="decimal"
            aria-label="Amount of bill {i + 1}"
            value={edit @bills[i].cost}
          />
        </div>
        <button
          type="button"
          class="icon ghost small"
          aria-label="Remove bill {i + 1}"
          on.click={@bills.retain(it => it.id != bill.id)}
        >
          <Icon name={icons.x}/>
        </button>
      </div>
    }
    <div>
      <button type="button" class="small" on.click={add_bill()}>
        <Icon name={icons.plus}/>"Add a bill"
      </button>
    </div>
  </fieldset>
}

// The form in which she assembles a mishap from her belongings and some bills.
import icons { Icon }
import unicode
import ../planner
import ../rules/categories { Category }
import ../rules/money { brief, cost_range }
import ../rules/plan { Belonging, Bill, Mishap }
import ../rules/terms { Cause, Count }
import ../rules/typed { read_count }
import ../rules/wording { counted }
import ./amounts { cost_in }
import ./forms { ChangedElsewhere, FormDialog }

// A row of the form, whose amount may still be blank or out of range.
data BillDraft { key id: Int, category: Category, cost: Text }

fn BillDraft.finished(self) -> Bill? { Bill { category: @category, cost: try cost_in(@cost) } }

fn drafts_of(bills: [Bill]) -> List<BillDraft> {
  List.filled_by(bills.size, i => BillDraft {
    id: i,
    category: bills[i].category,
    cost: "{bills[i].cost}",
  })
}

// How many of each belonging are lost, as she typed it.
data CountDrafts { by_id: Map<Int, Text> }

fn CountDrafts.of(mishap: Mishap, belongings: [Belonging]) -> CountDrafts {
  numbered = belongings.filter(it => mishap.lost_counts.has(it.id))
  CountDrafts { by_id: Map.of(numbered, it => (it.id, "{mishap.count_lost(it)}")) }
}

fn CountDrafts.text(self, thing: Belonging) -> Text { @by_id.get(thing.id) else "" }

fn CountDrafts.number(self, thing: Belonging) -> Count? {
  count = try read_count(@text(thing))
  if count <= thing.count { count } else { none }
}

fn CountDrafts.is_refused(self, thing: Belonging) -> Bool {
  @number(thing) is none and not unicode.trim(@text(thing)).is_empty()
}

// A mishap that's new has the id 0.
pub view MishapForm(original: Mishap, on.close) {
  var title = original.title
  var cause = original.cause
  var belonging_ids = original.belonging_ids
  var first_counts = CountDrafts.of(original, planner.plan.belongings)
  var counts = CountDrafts.of(original, planner.plan.belongings)
  var bills = drafts_of(original.bills)
  var was_sent = false
  var is_outdated = false
  var may_replace = false

  live heading = if original.id == 0 { "Add a mishap" } else { "Edit a mishap" }

  // The form asks about just these, and leaves any other ticked belonging's number as it was.
  live several = planner.plan.belongings.filter(it => it.count > 1 and @belonging_ids.has(it.id))
  live lost_counts = {
    var numbers = original.lost_counts.filter((id, _) => @belonging_ids.has(id))
    for thing in @several {
      match @counts.number(thing) {
        some(number) => numbers[thing.id] = number
        none => _ = numbers.swap_remove(thing.id)
      }
    }

    numbers
  }

  live mishap = Mishap {
    id: original.id,
    title: unicode.trim(@title),
    cause: @cause,
    belonging_ids: @belonging_ids,
    lost_counts: @lost_counts,
    bills: @bills.filter_map(bill => bill.finished()),
  }

  live is_changed = @title != original.title
    or @cause != original.cause
    or @belonging_ids.sorted() != original.belonging_ids.sorted()
    or @several.any(it => @counts.text(it) != @first_counts.text(it))
    or @bills != drafts_of(original.bills)

  live cost = planner.plan.cost_of(@mishap)
  live problem: Text? = if @mishap.title.is_empty() {
    "Give it a name."
  } else if @several.first_where(it => @counts.is_refused(it)) is some(thing) {
    "Say how many of “{thing.name}” are lost, as a whole number from 1 to {thing.count}, or leave it blank for all of them."
  } else if @mishap.bills.size < @bills.size {
    "Give each bill an amount {cost_range}, or remove it."
  } else if @cost == 0 {
    "Tick a belonging or add a bill."
  } else {
    none
  }

  fn save() {
    @was_sent = true
    if @problem is not none { return }
    finished = Mishap {
      ..@mishap,
      id: if original.id == 0 { planner.new_id() } else { original.id },
    }

    newest = copy planner.plan.mishaps.first_where(it => it.id == finished.id)
    seen = if @may_replace { newest } else { original }
    @is_outdated = not planner.change(plan => plan.save_mishap(finished, seen))
    if not @is_outdated { on.close() }
  }

  <FormDialog
    is_changed={@is_changed}
    class="wide-form"
    aria-label={@heading}
    on.close={on.close()}
  >
    <form on.submit={save()}>
      <h2>{@heading}</h2>
      <div class="pair">
        <label>"Name" <input autofocus maxlength="40" value={edit @title}/></label>
        <label>
          "What happened"
          <select value={edit @cause}>
            for choice in Cause.all { <option value={choice.name}>{choice.label}</option> }
          </select>
        </label>
      </div>
      <LostBelongings ids={edit @belonging_ids} counts={edit @counts}/>
      <Bills bills={edit @bills}/>
      if @was_sent and @problem is some(message) {
        <p class="alert danger" role="alert">{message}</p>
      }
      if @is_outdated { <ChangedElsewhere may_replace={edit @may_replace}/> }
      <footer>
        <p class="total">"It would cost " <b>{brief(@cost)}</b></p>
        <button type="button" on.click={on.close()}>"Cancel"</button>
        <button class="primary">"Save"</button>
      </footer>
    </form>
  </FormDialog>
}

view LostBelongings(edit ids: List<Int>, edit counts: CountDrafts) {
  <fieldset>
    <legend>"What's lost or ruined"</legend>
    if planner.plan.belongings.is_empty() {
      <p class="muted">"Anything that you list under Belongings will be here to tick."</p>
    }
    <div class="things">
      for belonging in planner.plan.belongings {
        <div class="thing">
          <label>
            <input
              type="checkbox"
              aria-label={belonging.name}
              checked={@ids.has(belonging.id)}
              on.change={
                @ids.retain(id => id != belonging.id)
                if checked { @ids.push(belonging.id) }
              }
            />
            <span>{counted(belonging.name, belonging.count)}</span>
            <small>{brief(belonging.total())}</small>
          </label>
          if belonging.count > 1 and @ids.has(belonging.id) {
            <label class="how-many">
              <span>"How many are lost"</span>
              <input
                inputmode="numeric"
                placeholder="All"
                aria-label="{belonging.name}: how many are lost"
                aria-invalid={@counts.is_refused(belonging)}
                value={@counts.text(belonging)}
                on.input={@counts.by_id[belonging.id] = value}
              />
            </label>
          }
        </div>
      }
    </div>
  </fieldset>
}

view Bills(edit bills: List<BillDraft>) {
  fn add_bill() {
    id = (@bills.map(bill => bill.id).max() else 0) + 1
    @bills.push(BillDraft { id, category: :hospital, cost: "" })
    Window.focus("bill-{id}")
  }

  <fieldset tabindex="-1">
    <legend>"What you'd have to pay for"</legend>
    for i, bill in @bills {
      <div class="bill">
        <select
          id="bill-{bill.id}"
          aria-label="Kind of bill {i + 1}"
          value={edit @bills[i].category}
        >
          for choice in Category.all if choice.section != :baggage {
            <option value={choice.name}>{choice.label}</option>
          }
        </select>
        <div class="input">
          <span>"$"</span>
          <input
            inputmode="decimal"
            aria-label="Amount of bill {i + 1}"
            value={edit @bills[i].cost}
          />
        </div>
        <button
          type="button"
          class="icon ghost small"
          aria-label="Remove bill {i + 1}"
          on.click={@bills.retain(it => it.id != bill.id)}
        >
          <Icon name={icons.x}/>
        </button>
      </div>
    }
    <div>
      <button type="button" class="small" on.click={add_bill()}>
        <Icon name={icons.plus}/>"Add a bill"
      </button>
    </div>
  </fieldset>
}

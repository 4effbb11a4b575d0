// The form in which she assembles a mishap from her belongings and some bills.
import icons { Icon }
import ../planner
import ../rules/categories { Category }
import ../rules/mishap_draft { BillDraft, CountDrafts, MishapDraft }
import ../rules/money { brief }
import ../rules/plan { Plan }
import ../rules/terms { Cause }
import ../rules/wording { counted }
import ./amounts
import ./forms { ChangedElsewhere, FormDialog, saver }

pub view MishapForm(opened: MishapDraft, on.close) {
  var draft = opened
  var was_sent = false
  live saving = saver(opened.original, planner.plan.mishaps, it => it.id, on.saved: on.close())
  live heading = if opened.original is none { "Add a mishap" } else { "Edit a mishap" }
  live cost = @draft.cost(planner.plan, amounts.decimal_mark)

  // Once she has pressed Save, the refusal follows her typing.
  live refusal = if @was_sent { @draft.refusal(planner.plan, amounts.decimal_mark) } else { none }

  fn save() {
    @was_sent = true
    if @refusal is not none { return }
    mishap = @draft.finished(@saving.entry_id(), planner.plan, amounts.decimal_mark)
    @saving.save(mishap, Plan.save_mishap)
  }

  <FormDialog
    is_changed={() => @draft.differs_from(opened, planner.plan)}
    class="wide-form"
    aria-label={@heading}
    on.close={on.close()}
  >
    <form on.submit={save()}>
      <h2>{@heading}</h2>
      <div class="pair">
        <label>"Name" <input autofocus maxlength="40" value={edit @draft.title}/></label>
        <label>
          "What happened"
          <select value={edit @draft.cause}>
            for choice in Cause.all { <option value={choice.name}>{choice.label}</option> }
          </select>
        </label>
      </div>
      <LostBelongings ids={edit @draft.belonging_ids} counts={edit @draft.counts}/>
      <Bills bills={edit @draft.bills}/>
      if @refusal is some(sentence) { <p class="alert danger" role="alert">{sentence}</p> }
      <ChangedElsewhere saving={@saving}/>
      <footer>
        <p class="total">"It would cost " <b>{brief(@cost)}</b></p>
        <button type="button" on.click={on.close()}>"Cancel"</button>
        <button class="primary">"Save"</button>
      </footer>
    </form>
  </FormDialog>
}

view LostBelongings(edit ids: List<Int>, edit counts: CountDrafts) {
  <fieldset>
    <legend>"What's lost or ruined"</legend>
    if planner.plan.belongings.is_empty() {
      <p class="muted">"Anything that you list under Belongings will be here to tick."</p>
    }
    <div class="things">
      for belonging in planner.plan.belongings {
        <div class="thing">
          <label>
            <input
              type="checkbox"
              aria-label={belonging.name}
              checked={@ids.has(belonging.id)}
              on.change={
                @ids.retain(id => id != belonging.id)
                if checked { @ids.push(belonging.id) }
              }
            />
            <span>{counted(belonging.name, belonging.count)}</span>
            <small>{brief(belonging.total())}</small>
          </label>
          if belonging.count > 1 and @ids.has(belonging.id) {
            <label class="how-many">
              <span>"How many are lost"</span>
              <input
                inputmode="numeric"
                placeholder="All"
                aria-label="{belonging.name}: how many are lost"
                aria-invalid={@counts.is_refused(belonging)}
                value={@counts.text(belonging)}
                on.input={@counts.by_id[belonging.id] = value}
              />
            </label>
          }
        </div>
      }
    </div>
  </fieldset>
}

view Bills(edit bills: List<BillDraft>) {
  fn add_bill() {
    id = (@bills.map(bill => bill.id).max() else 0) + 1
    @bills.push(BillDraft { id, category: :hospital, cost: "" })
    Window.focus("bill-{id}")
  }

  <fieldset tabindex="-1">
    <legend>"What you'd have to pay for"</legend>
    for i, bill in @bills {
      <div class="bill">
        <select
          id="bill-{bill.id}"
          aria-label="Kind of bill {i + 1}"
          value={edit @bills[i].category}
        >
          for choice in Category.all if choice.section != :baggage {
            <option value={choice.name}>{choice.label}</option>
          }
        </select>
        <div class="input">
          <span>"$"</span>
          <input
            inputmode="decimal"
            aria-label="Amount of bill {i + 1}"
            value={edit @bills[i].cost}
          />
        </div>
        <button
          type="button"
          class="icon ghost small"
          aria-label="Remove bill {i + 1}"
          on.click={@bills.retain(it => it.id != bill.id)}
        >
          <Icon name={icons.x}/>
        </button>
      </div>
    }
    <div>
      <button type="button" class="small" on.click={add_bill()}>
        <Icon name={icons.plus}/>"Add a bill"
      </button>
    </div>
  </fieldset>
}

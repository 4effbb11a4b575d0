// The form for one of her belongings.
import ../planner
import ../rules/belonging_draft { BelongingDraft }
import ../rules/categories { Category }
import ../rules/plan { Plan }
import ./amounts
import ./forms { ChangedElsewhere, FormDialog, saver }

pub view BelongingForm(opened: BelongingDraft, on.close) {
  var draft = opened
  live saving = saver(opened.original, planner.plan.belongings, it => it.id, on.saved: on.close())
  live heading = if opened.original is none { "Add a belonging" } else { "Edit a belonging" }

  // A refusal stays until her next Save, whatever she types.
  var refusal: Text? = none

  fn save() {
    belonging = @draft.finished(@saving.entry_id(), amounts.decimal_mark) catch refused {
      @refusal = refused.sentence
      return
    }

    @refusal = none
    @saving.save(belonging, Plan.save_belonging)
  }

  <FormDialog is_changed={() => @draft != opened} aria-label={@heading} on.close={on.close()}>
    <form on.submit={save()}>
      <h2>{@heading}</h2>
      <label>
        "Name" <input autofocus maxlength="40" placeholder="Headphones" value={edit @draft.name}/>
      </label>
      <div class="pair">
        <label>
          "Category"
          <select value={edit @draft.category}>
            for choice in Category.all if choice.section == :baggage {
              <option value={choice.name}>{choice.label}</option>
            }
          </select>
        </label>
        <label>"How many" <input inputmode="numeric" value={edit @draft.count}/></label>
      </div>
      <p id="for-each" class="muted">"The cost and the age are for each one."</p>
      <div class="pair">
        <label>
          "Cost to replace, in dollars"
          <input inputmode="decimal" aria-describedby="for-each" value={edit @draft.cost}/>
        </label>
        <label>
          "Age in whole years"
          <input
            inputmode="numeric"
            placeholder="0"
            aria-describedby="for-each"
            value={edit @draft.age}
          />
        </label>
      </div>
      if @refusal is some(sentence) { <p class="alert danger" role="alert">{sentence}</p> }
      <ChangedElsewhere saving={@saving}/>
      <footer>
        <button type="button" on.click={on.close()}>"Cancel"</button>
        <button class="primary">"Save"</button>
      </footer>
    </form>
  </FormDialog>
}

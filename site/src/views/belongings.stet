// The list of what she's taking, and the form for one thing on it.
import icons { Icon }
import unicode
import ../planner
import ../rules/categories { Category }
import ../rules/money { brief, cost_range }
import ../rules/plan { Belonging }
import ../rules/terms { max_age, max_count }
import ../rules/typed { read_age, read_count }
import ../rules/wording { counted }
import ./amounts { cost_in }
import ./forms { ChangedElsewhere, FormDialog }
import ./pictures { CategoryIcon }

pub view Belongings() {
  var is_adding = false
  var editing: Belonging? = none
  live belongings = planner.plan.belongings

  <div class="stack">
    if @belongings.is_empty() {
      <p class="empty">"Add the things that you'd hate to lose."</p>
    }
    <ul class="entries" tabindex="-1">
      for belonging in @belongings {
        <BelongingRow belonging={belonging} on.open={@editing = belonging}/>
      }
    </ul>
    <div class="row">
      <button on.click={@is_adding = true}><Icon name={icons.plus}/>"Add a belonging"</button>
      <span class="end muted packed">"{brief(@belongings.sum(it => it.total()))} in all"</span>
    </div>
  </div>
  if @is_adding or @editing is not none {
    <BelongingForm
      key={@editing?.id}
      original={@editing}
      on.close={(@is_adding, @editing) = (false, none)}
    />
  }
}

view BelongingRow(belonging: Belonging, on.open) {
  <li>
    <button class="plain entry" aria-label="Edit {belonging.name}" on.click={on.open()}>
      <CategoryIcon category={belonging.category}/>
      <span class="words">
        <b>{counted(belonging.name, belonging.count)}</b>
        <small>
          {belonging.category.label}
          if belonging.age > 0 { ", {belonging.age.with_noun("year", "years")} old" }
        </small>
      </span>
      <span class="number">{brief(belonging.total())}</span>
    </button>
    <button
      class="icon ghost small"
      aria-label="Remove {belonging.name}"
      on.click={planner.change(plan => plan.remove_belonging(belonging.id))}
    >
      <Icon name={icons.x}/>
    </button>
  </li>
}

// What's in the form's fields, as she typed it.
data Fields {
  name: Text = "",
  category: Category = :electronics,
  cost: Text = "",
  age: Text = "",
  count: Text = "1",
}

fn fields_for(original: Belonging?) -> Fields {
  thing = original else return Fields {}
  Fields {
    name: thing.name,
    category: thing.category,
    cost: "{thing.cost}",
    age: "{thing.age}",
    count: "{thing.count}",
  }
}

view BelongingForm(original: Belonging?, on.close) {
  var fields = fields_for(original)
  var problem: Text? = none
  var is_outdated = false
  var may_replace = false
  live title = if original is none { "Add a belonging" } else { "Edit a belonging" }
  live is_changed = @fields != fields_for(original)

  fn save() {
    name: Text = unicode.trim(@fields.name)
    if name.is_empty() { return refuse("Give it a name.") }
    count = read_count(@fields.count)
      else return refuse("Say how many you have, as a whole number from 1 to {max_count}.")
    cost =
      cost_in(@fields.cost) else return refuse("Say what it would cost to replace, {cost_range}.")
    age = read_age(@fields.age) else return refuse("Enter from 0 to {max_age} whole years.")
    id = original?.id else planner.new_id()
    belonging = Belonging { id, name, category: @fields.category, cost, age, count }

    @problem = none
    newest = planner.plan.belongings.first_where(it => it.id == id)
    seen = if @may_replace { newest } else { original }
    @is_outdated = not planner.change(plan => plan.save_belonging(belonging, seen))
    if not @is_outdated { on.close() }
  }

  fn refuse(message: Str) { @problem = message }

  <FormDialog is_changed={@is_changed} aria-label={@title} on.close={on.close()}>
    <form on.submit={save()}>
      <h2>{@title}</h2>
      <label>
        "Name" <input autofocus maxlength="40" placeholder="Headphones" value={edit @fields.name}/>
      </label>
      <div class="pair">
        <label>
          "Category"
          <select value={edit @fields.category}>
            for choice in Category.all if choice.section == :baggage {
              <option value={choice.name}>{choice.label}</option>
            }
          </select>
        </label>
        <label>"How many" <input inputmode="numeric" value={edit @fields.count}/></label>
      </div>
      <p id="for-each" class="muted">"The cost and the age are for each one."</p>
      <div class="pair">
        <label>
          "Cost to replace, in dollars"
          <input inputmode="decimal" aria-describedby="for-each" value={edit @fields.cost}/>
        </label>
        <label>
          "Age in whole years"
          <input
            inputmode="numeric"
            placeholder="0"
            aria-describedby="for-each"
            value={edit @fields.age}
          />
        </label>
      </div>
      if @problem is some(message) { <p class="alert danger" role="alert">{message}</p> }
      if @is_outdated { <ChangedElsewhere may_replace={edit @may_replace}/> }
      <footer>
        <button type="button" on.click={on.close()}>"Cancel"</button>
        <button class="primary">"Save"</button>
      </footer>
    </form>
  </FormDialog>
}

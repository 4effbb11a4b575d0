// The list of what she's taking, and the form for one thing on it.
import icons { Icon }
import unicode
import widgets/dialog { AlertDialog }
import ../planner
import ../rules/categories { Category }
import ../rules/money { Cost, Usd, brief, cost_range }
import ../rules/plan { Belonging }
import ../rules/terms { Age }
import ./forms { AskBeforeLeaving, ChangedElsewhere }
import ./pictures { CategoryIcon }

pub view Belongings() {
  var is_adding = false
  var editing: Belonging? = none
  live belongings = planner.plan.belongings

  <div class="stack">
    if @belongings.is_empty() {
      <p class="empty">"Add the things that you'd hate to lose."</p>
    }
    <ul class="entries" tabindex="-1">
      for belonging in @belongings {
        <BelongingRow belonging={belonging} on.open={@editing = belonging}/>
      }
    </ul>
    <div class="row">
      <button on.click={@is_adding = true}><Icon name={icons.plus}/>"Add a belonging"</button>
      <span class="end muted packed">"{brief(@belongings.sum(it => it.cost))} in all"</span>
    </div>
  </div>
  if @is_adding or @editing is not none {
    <BelongingForm
      key={@editing?.id}
      original={@editing}
      on.close={(@is_adding, @editing) = (false, none)}
    />
  }
}

view BelongingRow(belonging: Belonging, on.open) {
  <li>
    <button class="plain entry" aria-label="Edit {belonging.name}" on.click={on.open()}>
      <CategoryIcon category={belonging.category}/>
      <span class="words">
        <b>{belonging.name}</b>
        <small>
          {belonging.category.label}
          if belonging.age > 0 { ", {belonging.age.with_noun("year", "years")} old" }
        </small>
      </span>
      <span class="number">{brief(belonging.cost)}</span>
    </button>
    <button
      class="icon ghost small"
      aria-label="Remove {belonging.name}"
      on.click={planner.change(plan => plan.remove_belonging(belonging.id))}
    >
      <Icon name={icons.x}/>
    </button>
  </li>
}

// It's an AlertDialog so that a stray click outside doesn't throw away a half-filled form.
view BelongingForm(original: Belonging?, on.close) {
  var name: Text = original?.name else ""
  var category: Category = original?.category else :electronics
  var cost: Usd? = original?.cost
  var age: Age? = original?.age
  var problem: Text? = none
  var is_outdated = false
  var may_replace = false
  live title = if original is none { "Add a belonging" } else { "Edit a belonging" }

  fn save() {
    trimmed: Text = unicode.trim(@name)
    if trimmed.is_empty() {
      @problem = "Give it a name."
    } else if @cost is some(typed) and Cost.of(typed) is some(price) {
      id = original?.id else planner.new_id()
      belonging = Belonging {
        id,
        name: trimmed,
        category: @category,
        cost: price,
        age: @age else 0,
      }

      @problem = none
      newest = planner.plan.belongings.first_where(it => it.id == id)
      seen = if @may_replace { newest } else { original }
      @is_outdated = not planner.change(plan => plan.save_belonging(belonging, seen))
      if not @is_outdated { on.close() }
    } else {
      @problem = "Say what it would cost to replace, {cost_range}."
    }
  }

  <AlertDialog aria-label={@title} on.close={on.close()}>
    <form on.submit={save()}>
      <h2>{@title}</h2>
      <label>
        "Name" <input autofocus maxlength="40" placeholder="Headphones" value={edit @name}/>
      </label>
      <label>
        "Category"
        <select value={edit @category}>
          for choice in Category.all if choice.section == :baggage {
            <option value={choice.name}>{choice.label}</option>
          }
        </select>
      </label>
      <div class="pair">
        <label>"Cost to replace, in dollars" <input inputmode="decimal" value={edit @cost}/></label>
        <label>
          "Age in whole years" <input inputmode="numeric" placeholder="0" value={edit @age}/>
        </label>
      </div>
      if @problem is some(message) { <p class="alert danger" role="alert">{message}</p> }
      if @is_outdated { <ChangedElsewhere may_replace={edit @may_replace}/> }
      <footer>
        <button type="button" on.click={on.close()}>"Cancel"</button>
        <button class="primary">"Save"</button>
      </footer>
    </form>
    <AskBeforeLeaving/>
  </AlertDialog>
}

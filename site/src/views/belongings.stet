// The list of what she's taking.
import icons { Icon }
import ../planner
import ../rules/belonging_draft { BelongingDraft }
import ../rules/money { brief }
import ../rules/plan { Belonging }
import ../rules/wording { counted }
import ./belonging_form { BelongingForm }
import ./pictures { CategoryIcon }

pub view Belongings() {
  var draft: BelongingDraft? = none
  live belongings = planner.plan.belongings

  <div class="stack">
    if @belongings.is_empty() {
      <p class="empty">"Add the things that you'd hate to lose."</p>
    }
    <ul class="entries" tabindex="-1">
      for belonging in @belongings {
        <BelongingRow belonging={belonging} on.open={@draft = BelongingDraft.of(belonging)}/>
      }
    </ul>
    <div class="row">
      <button on.click={@draft = BelongingDraft {}}>
        <Icon name={icons.plus}/>"Add a belonging"
      </button>
      <span class="end muted packed">"{brief(@belongings.sum(it => it.total()))} in all"</span>
    </div>
  </div>
  if @draft is some(opened) {
    <BelongingForm key={opened.original?.id} opened={opened} on.close={@draft = none}/>
  }
}

view BelongingRow(belonging: Belonging, on.open) {
  <li>
    <button class="plain entry" aria-label="Edit {belonging.name}" on.click={on.open()}>
      <CategoryIcon category={belonging.category}/>
      <span class="words">
        <b>{counted(belonging.name, belonging.count)}</b>
        <small>
          {belonging.category.label}
          if belonging.age > 0 { ", {belonging.age.with_noun("year", "years")} old" }
        </small>
      </span>
      <span class="number">{brief(belonging.total())}</span>
    </button>
    <button
      class="icon ghost small"
      aria-label="Remove {belonging.name}"
      on.click={planner.change(plan => plan.remove_belonging(belonging.id))}
    >
      <Icon name={icons.x}/>
    </button>
  </li>
}

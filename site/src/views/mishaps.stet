// The list of mishaps that she's testing the policies with.
import icons { Icon }
import extra/sortable { Sortable }
import widgets/menus { Menu, MenuItem }
import ../planner
import ../rules/ideas { Idea }
import ../rules/mishap_draft { MishapDraft }
import ../rules/money { brief }
import ../rules/plan { Mishap }
import ../rules/wording { counted }
import ./mishap_form { MishapForm }
import ./pictures { CauseIcon }

pub view Mishaps() {
  var draft: MishapDraft? = none

  <div class="stack">
    if planner.plan.mishaps.is_empty() {
      <p class="empty">"What are you afraid of? Add a mishap to test the policies with."</p>
    }
    <Sortable
      items={planner.plan.mishaps}
      id={mishap => mishap.id}
      name={mishap => mishap.title}
      label="Your mishaps"
      by_handle_only={true}
      class="entries"
      tabindex="-1"
      on.move={move_mishap(value)}
    >
      view row(mishap) {
        <MishapRow mishap={mishap} on.open={@draft = MishapDraft.of(mishap, planner.plan)}/>
      }
    </Sortable>
    <TickNote/>
    <div class="row">
      <Menu>
        view label() { <Icon name={icons.plus}/>"Add a mishap" }
        for idea in Idea.all {
          <MenuItem on.click={@draft = idea.draft_for(planner.plan)}>{idea.title}</MenuItem>
        }
        <MenuItem on.click={@draft = MishapDraft {}}>"Something else"</MenuItem>
      </Menu>
    </div>
  </div>
  if @draft is some(opened) {
    <MishapForm key={opened.original?.id} opened={opened} on.close={@draft = none}/>
  }
}

// It's below the list, so that no tick moves as its words change.
view TickNote() {
  <p class="tick-note" role="status">
    if planner.plan.ticked().size == 1 {
      "Tick another mishap to try them together as one bad trip."
    }
  </p>
}

fn move_mishap(move: sortable.Move<Int>) {
  planner.change(plan => move.apply(edit plan.mishaps, mishap => mishap.id))
}

view MishapRow(mishap: Mishap, on.open) {
  live names = planner.plan.losses_in(mishap).map(loss => counted(loss.name, loss.count))

  <div class="mishap">
    <button class="plain entry" aria-label="Edit {mishap.title}" on.click={on.open()}>
      <CauseIcon cause={mishap.cause}/>
      <span class="words">
        <b>{mishap.title}</b>
        <small>
          if @names.is_empty() { "Nothing is lost in this one now." } else { {@names.join(", ")} }
        </small>
      </span>
      <span class="number">{brief(planner.plan.cost_of(mishap))}</span>
    </button>
    <button
      class="icon ghost small"
      aria-label="Remove {mishap.title}"
      on.click={planner.change(plan => plan.remove_mishap(mishap.id))}
    >
      <Icon name={icons.x}/>
    </button>
    <label>
      <input
        type="checkbox"
        aria-label="{mishap.title}: on the same trip"
        checked={planner.plan.ticked_ids.has(mishap.id)}
        on.change={planner.change(plan => plan.set_tick(mishap.id, checked))}
      />
      "On the same trip"
    </label>
  </div>
}

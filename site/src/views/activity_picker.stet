// The field for a stop's activities, with its notes on any that were refused.
import browser
import widgets/combobox { MultiSelect, Option }
import ../planner
import ../rules/activities { Activity, Refusal }
import ../rules/activity_list { Progress, Refused }
import ../rules/trip { Stop }

// With `allows_custom`, what she has typed is handed over when she leaves the field. Otherwise it
// would stay there, looking as if it were counted.
pub view ActivityPicker(stop: Stop, number: Int) {
  live field = field_watcher()

  fn choose(options: [Option]) {
    shown = stop.activities.map(option_for)
    kept = stop.activities.filter(it => options.has(option_for(it)))
    entries = options.filter(it => not shown.has(it)).map(it => it.label)
    change = activity_list.change_for(stop.activities, kept, entries)
    if not entries.is_empty() {
      keep_notes(stop.id, change.refused, is_new_list: not @field.is_in_list)
      @field.hear_entry()
    }

    planner.change_stop(stop.id, saved => change.apply(edit saved))
  }

  <div class="activities">
    <MultiSelect
      aria-label="Activities at stop {number}"
      placeholder={if stop.activities.is_empty() { "Add an activity" } else { "Add" }}
      allows_custom={true}
      class.between-entries={not @field.enter_picks}
      chosen={stop.activities.map(option_for)}
      options={activities.matching(@field.text).map(option_for)}
      no_options={hint_for(@field.text, stop)}
      on.change={choose(value)}
      on.search={@field.hear_search(value)}
      on.focus={@field.hear_focus()}
      on.keydown.enter={@field.hear_enter()}
      on.mount={@field.listen_to(element)}
    >
      view chip(option) {
        {option.label}
        if stop.activities.any(it => it is :own(_) and option_for(it) == option) {
          " " <small class="unlisted">"(not on the list)"</small>
        }
      }
    </MultiSelect>
    <Notes stop_id={stop.id}/>
  </div>
}

// MultiSelect lets her correct a chip whose value is its label, which suits only her own.
fn option_for(activity: Activity) -> Option {
  label = activity.label()
  Option { value: if activity is :own(_) { label } else { label.lower_ascii() }, label }
}

// What the list says when it has nothing to offer.
fn hint_for(typed: Str, stop: Stop) -> Text {
  activity = activities.read(typed) catch refusal {
    return if refusal == :fits_several { "Already added." } else { advice_for(refusal) }
  }

  if stop.activities.any(it => it.is_same_as(activity)) { return "Already added." }
  "Not on the list. It will be added as your own."
}

// ## Following the field

// Turns what MultiSelect and the browser report into events for `Progress`, which has the rules.
helper field_watcher() {
  var progress = Progress()

  // What she has put in the field, before MultiSelect takes anything out of it.
  var her_text: Text? = none

  pub live text = @progress.text
  pub live is_in_list = @progress.is_in_list
  pub live enter_picks = @progress.enter_picks()

  // `hear_entry` can't stand in for this, since MultiSelect reports no change for an entry that the
  // stop already has.
  pub fn hear_search(search: Str) {
    is_hers = @her_text.take() == search
    @progress.follow(if is_hers { :typed(search) } else { :rewritten(search) })
  }

  pub fn hear_entry() { @progress.follow(:entered) }

  pub fn hear_focus() { @progress.follow(:focused) }

  // The field hands over a list's last part on this same Enter, so that has to come first.
  pub action hear_enter() {
    restart if running

    await next_draw()
    @progress.follow(:pressed_enter)
  }

  // MultiSelect has no mode in which Enter picks nothing, and its own handlers run before any that
  // it's given. So these listeners capture the events, to come first.
  pub fn listen_to(field: HTMLInputElement) {
    field.on_input(_ => @her_text = field.value, capture: true)
    field.on_click(_ => {
      if field.get_attribute("aria-expanded") == "false" { @progress.follow(:opened) }
    }, capture: true)

    field.on_keydown(press => {
      if moves_through_list(press) { @progress.follow(:moved) }
      if press.key == "Enter" and not @enter_picks {
        // Leaving the field ends her list, closes the options and clears any spaces.
        press.stop_propagation()
        field.blur()
        field.focus()
      }
    }, capture: true)
  }
}

fn moves_through_list(press: KeyboardEvent) -> Bool {
  if press.shift_key or press.ctrl_key or press.meta_key { return false }
  press.key is "ArrowUp" | "ArrowDown" | "PageUp" | "PageDown"
}

// ## Notes on refused activities

// What was refused in each stop's latest list, by the stop's id. A view's vars would go when she
// turns to her belongings or her mishaps.
var notes = Map<Int, List<Refused>>()

live stop_ids = planner.plan.trip.stops.map(stop => stop.id)

task drop_notes_of_removed_stops {
  restart on @stop_ids

  @notes.retain((id, _) => @stop_ids.has(id))
}

fn keep_notes(stop_id: Int, refused: [Refused], is_new_list: Bool) {
  if is_new_list { @notes[stop_id] = [] }
  @notes.get_or_insert(stop_id, []).extend(refused)
}

view Notes(stop_id: Int) {
  for i, note in (@notes.get(stop_id) else []) key i {
    <small class="uncounted" role="alert">
      "“{note.words}” isn't counted. {advice_for(note.refusal)}"
    </small>
  }
}

fn advice_for(refusal: Refusal) -> Text {
  match refusal {
    :fits_several => "Pick an activity from the list."
    :no_letter => "An activity needs at least one letter."
    :too_long => "An activity can have up to {activities.max_length} characters."
  }
}

// The field for a stop's activities, with its notes on any that were refused.
import browser
import unicode
import widgets/combobox { MultiSelect, Option }
import ../planner
import ../rules/activities { Activity, Refusal }
import ../rules/trip { Stop }

live stop_ids = planner.plan.trip.stops.map(stop => stop.id)

// The notes on refused activities, by their stop's id. They're kept here since a view's vars would
// go when she turns to her belongings or her mishaps.
var stop_notes = Map<Int, List<Text>>()

task drop_notes_of_removed_stops {
  restart on @stop_ids

  @stop_notes.retain((id, _) => @stop_ids.has(id))
}

// With `allows_custom`, what she has typed is handed over when she leaves the field. Otherwise it
// would stay there, looking as if it were counted.
pub view ActivityPicker(stop: Stop, number: Int) {
  var search = ""

  // A typed list arrives a part at a time, and only its first part clears the earlier notes.
  var is_new_list = true

  // The list always highlights an option. After an entry, that's no longer a choice of hers, until
  // she types part of a name, moves through the list or opens it again.
  var has_just_entered = false
  live is_between_entries = @has_just_entered and unicode.trim(@search).is_empty()

  // What she has put in the field, before MultiSelect takes anything out of it.
  var typed: Text? = none

  // Any other text than she typed means that MultiSelect has taken an entry, or handed one back to
  // be corrected. `choose` can't tell, since it isn't called for one that the stop already has.
  fn search_for(text: Str) {
    if @typed.take() != text { @has_just_entered = true }
    @search = text
  }

  // MultiSelect has no mode in which Enter picks nothing, and its own handlers run before any that
  // it's given. So these listeners capture the events, to come first.
  fn listen_to(field: HTMLInputElement) {
    field.on_input(_ => @typed = field.value, capture: true)
    field.on_click(_ => {
      is_closed = field.get_attribute("aria-expanded") == "false"
      if is_closed and @is_between_entries { @has_just_entered = false }
    }, capture: true)

    field.on_keydown(press => {
      if moves_through_list(press) { @has_just_entered = false }
      if press.key == "Enter" and @is_between_entries {
        // Leaving the field ends her list, closes the options and clears any spaces.
        press.stop_propagation()
        field.blur()
        field.focus()
      }
    }, capture: true)
  }

  // The field hands over a list's last part on this same Enter, so that has to come first.
  action end_list() {
    restart if running

    await next_draw()
    @is_new_list = true
  }

  fn choose(options: [Option]) {
    var chosen = List<Activity>(), refusals = List<Text>()
    for option in options {
      drawn = stop.activities.first_where(it => option_for(it) == option)
      if drawn is none and @is_new_list {
        @stop_notes[stop.id] = []
        @is_new_list = false
      }

      activity = (drawn else activities.read(option.label)) catch refusal {
        refusals.push(refusal_text(refusal, option.label))
        continue
      }

      chosen.push(activity)
    }

    @stop_notes.get_or_insert(stop.id, []).extend(refusals)

    // Another tab may have added some that aren't drawn here yet. An activity stays if her
    // correction to it is refused.
    removed = stop.activities.filter(it => refusals.is_empty() and not chosen.has(it))
    added = chosen.filter(it => not stop.activities.has(it))
    planner.change_stop(stop.id, saved => {
      saved.activities.retain(it => not removed.has(it))
      for activity in added { saved.add_activity(activity) }
    })
  }

  <div class="activities">
    <MultiSelect
      aria-label="Activities at stop {number}"
      placeholder={if stop.activities.is_empty() { "Add an activity" } else { "Add" }}
      allows_custom={true}
      class.between-entries={@is_between_entries}
      chosen={stop.activities.map(option_for)}
      options={activities.matching(@search).map(option_for)}
      no_options={hint_for(@search, stop)}
      on.search={search_for(value)}
      on.change={choose(value)}
      on.focus={if @search.is_empty() { @is_new_list = true }}
      on.keydown.enter={end_list()}
      on.mount={listen_to(element)}
    >
      view chip(option) {
        {option.label}
        if stop.activities.any(it => it is :own(_) and option_for(it) == option) {
          " " <small class="unlisted">"(not on the list)"</small>
        }
      }
    </MultiSelect>
    for i, note in (@stop_notes.get(stop.id) else []) key i {
      <small class="uncounted" role="alert">{note}</small>
    }
  </div>
}

fn moves_through_list(press: KeyboardEvent) -> Bool {
  if press.shift_key or press.ctrl_key or press.meta_key { return false }
  press.key is "ArrowUp" | "ArrowDown" | "PageUp" | "PageDown"
}

// What the list says when it has nothing to offer.
fn hint_for(typed: Str, stop: Stop) -> Text {
  activity = activities.read(typed) catch refusal {
    return if refusal == :fits_several { "Already added." } else { advice_for(refusal) }
  }

  if stop.activities.any(it => it.is_same_as(activity)) { return "Already added." }
  "Not on the list. It will be added as your own."
}

fn refusal_text(refusal: Refusal, typed: Str) -> Text {
  "“{typed}” isn't counted. {advice_for(refusal)}"
}

fn advice_for(refusal: Refusal) -> Text {
  match refusal {
    :fits_several => "Pick an activity from the list."
    :no_letter => "An activity needs at least one letter."
    :too_long => "An activity can have up to {activities.max_length} characters."
  }
}

// MultiSelect lets her correct a chip whose value is its label, which suits only her own.
fn option_for(activity: Activity) -> Option {
  label = activity.label()
  Option { value: if activity is :own(_) { label } else { label.lower_ascii() }, label }
}

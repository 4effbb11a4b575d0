// The editor for the trip: when she leaves, where she stops and what she does there.
import browser
import icons { Icon }
import locale
import time { Date }
import unicode
import extra/sortable { Sortable }
import widgets/combobox { MultiSelect, Option }
import ../planner
import ../rules/activities { Activity, Refusal }
import ../rules/places { Place, Region }
import ../rules/trip { Departure, Stop }
import ./dates { date_span }

live itinerary = planner.plan.trip
live stop_ids = @itinerary.stops.map(stop => stop.id)

// The notes on refused activities, by their stop's id. They're kept here since a view's vars would
// go when she turns to her belongings or her mishaps.
var stop_notes = Map<Int, List<Text>>()

task drop_notes_of_removed_stops {
  restart on @stop_ids

  @stop_notes.retain((id, _) => @stop_ids.has(id))
}

pub view Itinerary() {
  <div class="stack">
    <DepartureField/>
    if @itinerary.stops.is_empty() {
      <p class="empty">"Where are you going? Add your first stop."</p>
    } else {
      <Stops/>
    }
    <button on.click={add_stop()}><Icon name={icons.plus}/>"Add a stop"</button>
  </div>
}

view Stops() {
  <Sortable
    items={@itinerary.stops}
    id={stop => stop.id}
    name={stop => stop.place.label}
    label="Stops"
    by_handle_only={true}
    class="stops"
    on.move={move_stop(value)}
  >
    view row(stop) {
      if @itinerary.stops.find_where(it => it.id == stop.id) is some(position) {
        <StopFields stop={stop} position={position}/>
      }
    }
  </Sortable>
}

fn add_stop() {
  id = planner.new_id()
  planner.change(plan => plan.add_stop(id))
  Window.focus("place-{planner.plan.trip.stops.size}")
}

fn move_stop(move: sortable.Move<Int>) {
  planner.change(plan => move.apply(edit plan.trip.stops, stop => stop.id))
}

fn change_stop(id: Int, make_change: pure fn(edit Stop)) {
  planner.change(plan => {
    for edit stop in plan.trip.stops {
      if stop.id == id { make_change(edit stop) }
    }
  })
}

// The field has a var of its own, since typing a year goes through dates such as 0002-03-19.
view DepartureField() {
  var typed: Date? = @itinerary.departure
  live last_day = @itinerary.day_count() - 1

  // If the field was taken away while it had the focus, it never heard her leave.
  task begin_afresh { planner.finish_departure() }

  task follow_plan {
    restart on @itinerary.departure

    if planner.is_typing_departure { return }
    finish()

    // Stet holds a new value back from a date that she's still in. A new `key` would show it, but
    // would lose her place and her next keys.
    await next_draw()
    document.element("input#departure").value = "{@itinerary.departure}"
  }

  fn save() {
    planner.type_departure(if @typed is some(date) { Departure.of(date) } else { none })
  }

  fn finish() {
    planner.finish_departure()
    @typed = @itinerary.departure
  }

  <div class="dates">
    <label>
      "Leave home"
      <input
        id="departure"
        type="date"
        min="2000-01-01"
        max="2999-12-31"
        value={edit @typed}
        on.change={save()}
        on.keydown.enter={finish()}
        on.blur={finish()}
      />
    </label>
    <p class="return">
      <small>"Back on"</small>
      <b>{locale.date(@itinerary.date_of(@last_day))}</b>
      <small>"{@itinerary.day_count().with_noun("day", "days")} in all"</small>
    </p>
  </div>
}

view StopFields(stop: Stop, position: Size) {
  live number = position + 1
  live arrival = @itinerary.arrival_day(position)

  <div class="stop">
    <small class="when">{date_span(@itinerary, @arrival, @arrival + stop.nights)}</small>
    <button
      class="icon ghost small"
      aria-label="Remove stop {@number}"
      on.click={planner.change(plan => plan.trip.stops.retain(it => it.id != stop.id))}
    >
      <Icon name={icons.x}/>
    </button>
    <select
      id="place-{@number}"
      aria-label="Country for stop {@number}"
      value={stop.place}
      on.change={change_stop(stop.id, it => it.place = value)}
    >
      <PlaceOptions/>
    </select>
    <div class="input">
      <input
        type="number"
        min="0"
        max={trip.max_nights}
        aria-label="Nights at stop {@number}"
        value={stop.nights}
        on.change={change_stop(stop.id, it => it.nights = value)}
      />
      <span>
        if stop.nights == 1 { "night" } else { "nights" }
      </span>
    </div>
    <div class="activities"><ActivityPicker stop={stop} number={@number}/></div>
  </div>
}

view PlaceOptions() {
  for region in Region.all {
    <optgroup label={region.label}>
      for place in Place.all if place.region == region {
        <option value={place.name}>{place.label}</option>
      }
    </optgroup>
  }
}

// With `allows_custom`, what she has typed is handed over when she leaves the field. Otherwise it
// would stay there, looking as if it were counted.
view ActivityPicker(stop: Stop, number: Int) {
  var search = ""

  // A typed list arrives a part at a time, and only its first part clears the earlier notes.
  var is_new_list = true

  // The list always highlights an option. After an entry, that's no longer a choice of hers, until
  // she types part of a name, moves through the list or opens it again.
  var has_just_entered = false
  live is_between_entries = @has_just_entered and unicode.trim(@search).is_empty()

  // What she has put in the field, before MultiSelect takes anything out of it.
  var typed: Text? = none

  // Any other text than she typed means that MultiSelect has taken an entry, or handed one back to
  // be corrected. `choose` can't tell, since it isn't called for one that the stop already has.
  fn search_for(text: Str) {
    if @typed.take() != text { @has_just_entered = true }
    @search = text
  }

  // MultiSelect has no mode in which Enter picks nothing, and its own handlers run before any that
  // it's given. So these listeners capture the events, to come first.
  fn listen_to(field: HTMLInputElement) {
    field.on_input(_ => @typed = field.value, capture: true)
    field.on_click(_ => {
      is_closed = field.get_attribute("aria-expanded") == "false"
      if is_closed and @is_between_entries { @has_just_entered = false }
    }, capture: true)

    field.on_keydown(press => {
      if moves_through_list(press) { @has_just_entered = false }
      if press.key == "Enter" and @is_between_entries {
        // Leaving the field ends her list, closes the options and clears any spaces.
        press.stop_propagation()
        field.blur()
        field.focus()
      }
    }, capture: true)
  }

  // The field hands over a list's last part on this same Enter, so that has to come first.
  action end_list() {
    restart if running

    await next_draw()
    @is_new_list = true
  }

  fn choose(options: [Option]) {
    var chosen = List<Activity>(), refusals = List<Text>()
    for option in options {
      drawn = stop.activities.first_where(it => option_for(it) == option)
      if drawn is none and @is_new_list {
        @stop_notes[stop.id] = []
        @is_new_list = false
      }

      activity = (drawn else activities.read(option.label)) catch refusal {
        refusals.push(refusal_text(refusal, option.label))
        continue
      }

      chosen.push(activity)
    }

    @stop_notes.get_or_insert(stop.id, []).extend(refusals)

    // Another tab may have added some that aren't drawn here yet. An activity stays if her
    // correction to it is refused.
    removed = stop.activities.filter(it => refusals.is_empty() and not chosen.has(it))
    added = chosen.filter(it => not stop.activities.has(it))
    change_stop(stop.id, saved => {
      saved.activities.retain(it => not removed.has(it))
      for activity in added { saved.add_activity(activity) }
    })
  }

  <MultiSelect
    aria-label="Activities at stop {number}"
    placeholder={if stop.activities.is_empty() { "Add an activity" } else { "Add" }}
    allows_custom={true}
    class.between-entries={@is_between_entries}
    chosen={stop.activities.map(option_for)}
    options={activities.matching(@search).map(option_for)}
    no_options={hint_for(@search, stop)}
    on.search={search_for(value)}
    on.change={choose(value)}
    on.focus={if @search.is_empty() { @is_new_list = true }}
    on.keydown.enter={end_list()}
    on.mount={listen_to(element)}
  >
    view chip(option) {
      {option.label}
      if stop.activities.any(it => it is :own(_) and option_for(it) == option) {
        " " <small class="unlisted">"(not on the list)"</small>
      }
    }
  </MultiSelect>
  for i, note in (@stop_notes.get(stop.id) else []) key i {
    <small class="uncounted" role="alert">{note}</small>
  }
}

fn moves_through_list(press: KeyboardEvent) -> Bool {
  if press.shift_key or press.ctrl_key or press.meta_key { return false }
  press.key is "ArrowUp" | "ArrowDown" | "PageUp" | "PageDown"
}

// What the list says when it has nothing to offer.
fn hint_for(typed: Str, stop: Stop) -> Text {
  activity = activities.read(typed) catch refusal {
    return if refusal == :fits_several { "Already added." } else { advice_for(refusal) }
  }

  if stop.activities.any(it => it.is_same_as(activity)) { return "Already added." }
  "Not on the list. It will be added as your own."
}

fn refusal_text(refusal: Refusal, typed: Str) -> Text {
  "“{typed}” isn't counted. {advice_for(refusal)}"
}

fn advice_for(refusal: Refusal) -> Text {
  match refusal {
    :fits_several => "Pick an activity from the list."
    :no_letter => "An activity needs at least one letter."
    :too_long => "An activity can have up to {activities.max_length} characters."
  }
}

// MultiSelect lets her correct a chip whose value is its label, which suits only her own.
fn option_for(activity: Activity) -> Option {
  label = activity.label()
  Option { value: if activity is :own(_) { label } else { label.lower_ascii() }, label }
}

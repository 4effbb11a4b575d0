// The editor for the trip: when she leaves, where she stops and what she does there.
import icons { Icon }
import locale
import text_search
import time { Date }
import extra/sortable { Sortable }
import widgets/combobox { MultiSelect, Option }
import ../planner
import ../rules/places { Place, Region }
import ../rules/trip { Activity, Departure, Stop }
import ./dates { date_span }

live itinerary = planner.plan.trip

pub view Itinerary() {
  <div class="stack">
    <DepartureField/>
    if @itinerary.stops.is_empty() {
      <p class="empty">"Where are you going? Add your first stop."</p>
    } else {
      <Stops/>
    }
    <button on.click={add_stop()}><Icon name={icons.plus}/>"Add a stop"</button>
  </div>
}

view Stops() {
  <Sortable
    items={@itinerary.stops}
    id={stop => stop.id}
    name={stop => stop.place.label}
    label="Stops"
    by_handle_only={true}
    class="stops"
    on.move={move_stop(value)}
  >
    view row(stop) {
      if @itinerary.stops.find_where(it => it.id == stop.id) is some(position) {
        <StopFields stop={stop} position={position}/>
      }
    }
  </Sortable>
}

fn add_stop() {
  id = planner.new_id()
  planner.change(plan => plan.add_stop(id))
  Window.focus("place-{planner.plan.trip.stops.size}")
}

fn move_stop(move: sortable.Move<Int>) {
  planner.change(plan => move.apply(edit plan.trip.stops, stop => stop.id))
}

fn change_stop(id: Int, make_change: pure fn(edit Stop)) {
  planner.change(plan => {
    for edit stop in plan.trip.stops {
      if stop.id == id { make_change(edit stop) }
    }
  })
}

// The field has a var of its own, since typing a year goes through dates such as 0002-03-19.
view DepartureField() {
  var typed: Date? = @itinerary.departure
  var before_typing: Departure? = none
  live last_day = @itinerary.day_count() - 1

  task follow_plan {
    restart on @itinerary.departure

    if @before_typing is none { @typed = @itinerary.departure }
  }

  // The month, the day and the year arrive one at a time, but make one step for Undo. At a date
  // such as February 30, the trip goes back to where it was, and doesn't stay on February 3.
  fn save() {
    valid = if @typed is some(date) { Departure.of(date) } else { none }
    departure = valid else (@before_typing else return)
    if departure == @itinerary.departure { return }
    is_midway = @before_typing is not none
    if not is_midway { @before_typing = @itinerary.departure }
    planner.change(plan => plan.trip.departure = departure, continues_last: is_midway)
  }

  fn finish() {
    @typed = @itinerary.departure
    @before_typing = none
  }

  <div class="dates">
    <label>
      "Leave home"
      <input
        type="date"
        min="2000-01-01"
        max="2999-12-31"
        value={edit @typed}
        on.change={save()}
        on.keydown.enter={finish()}
        on.blur={finish()}
      />
    </label>
    <p class="return">
      <small>"Back on"</small>
      <b>{locale.date(@itinerary.date_of(@last_day))}</b>
      <small>"{@itinerary.day_count().with_noun("day", "days")} in all"</small>
    </p>
  </div>
}

view StopFields(stop: Stop, position: Size) {
  live number = position + 1
  live arrival = @itinerary.arrival_day(position)

  <div class="stop">
    <small class="when">{date_span(@itinerary, @arrival, @arrival + stop.nights)}</small>
    <button
      class="icon ghost small"
      aria-label="Remove stop {@number}"
      on.click={planner.change(plan => plan.trip.stops.retain(it => it.id != stop.id))}
    >
      <Icon name={icons.x}/>
    </button>
    <select
      id="place-{@number}"
      aria-label="Country for stop {@number}"
      value={stop.place}
      on.change={change_stop(stop.id, it => it.place = value)}
    >
      <PlaceOptions/>
    </select>
    <div class="input">
      <input
        type="number"
        min="0"
        max={trip.max_nights}
        aria-label="Nights at stop {@number}"
        value={stop.nights}
        on.change={change_stop(stop.id, it => it.nights = value)}
      />
      <span>
        if stop.nights == 1 { "night" } else { "nights" }
      </span>
    </div>
    <div class="activities"><ActivityPicker stop={stop} number={@number}/></div>
  </div>
}

view PlaceOptions() {
  for region in Region.all {
    <optgroup label={region.label}>
      for place in Place.all if place.region == region {
        <option value={place.name}>{place.label}</option>
      }
    </optgroup>
  }
}

// With `allows_custom`, what she has typed is handed over when she leaves the field. Otherwise it
// would stay there, looking as if it were counted.
view ActivityPicker(stop: Stop, number: Int) {
  var search = ""
  var uncounted = List<Text>()
  live matches = activities_matching(@search)

  fn choose(options: [Option]) {
    var chosen = List<Activity>()
    @uncounted = []
    for option in options {
      match Activity.from_name(option.value) else only_match(option.label) {
        some(activity) => chosen.push(activity)
        none => @uncounted.push(option.label)
      }
    }

    // Another tab may have added some that aren't drawn here yet.
    removed = stop.activities.filter(it => not chosen.has(it))
    added = chosen.filter(it => not stop.activities.has(it))
    change_stop(stop.id, saved => {
      saved.activities.retain(it => not removed.has(it))
      for activity in added {
        if not saved.activities.has(activity) { saved.activities.push(activity) }
      }
    })
  }

  <MultiSelect
    aria-label="Activities at stop {number}"
    placeholder={if stop.activities.is_empty() { "Add an activity" } else { "Add" }}
    allows_custom={true}
    chosen={stop.activities.map(option_for)}
    options={@matches.map(option_for)}
    no_options={if @matches.is_empty() { "This page can't check that." } else { "Already added." }}
    on.search={@search = value}
    on.change={choose(value)}
  />
  for i, text in @uncounted key i {
    <small class="uncounted" role="alert">
      "“{text}” isn't counted. Pick an activity from the list."
    </small>
  }
}

// Those whose label has each of the words, whatever spaces, hyphens and periods are around them.
fn activities_matching(typed: Str) -> List<Activity> {
  spaced = typed.replace("-", " ").replace(".", " ")
  words = spaced.split(' ').list()
  Activity.all.filter(it => words.all(word => text_search.contains(it.label, word)))
}

fn only_match(typed: Str) -> Activity? {
  [activity] = activities_matching(typed) else return none
  activity
}

fn option_for(activity: Activity) -> Option {
  Option { value: activity.name, label: activity.label }
}

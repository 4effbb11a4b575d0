// The editor for the trip: when she leaves, where she stops and what she does there.
import icons { Icon }
import extra/sortable { Sortable }
import ../planner
import ../rules/places { Place, Region }
import ../rules/trip { Stop }
import ./activity_picker { ActivityPicker }
import ./dates { date_span }
import ./departure_field { DepartureField }

live itinerary = planner.plan.trip

pub view Itinerary() {
  <div class="stack">
    <DepartureField/>
    if @itinerary.stops.is_empty() {
      <p class="empty">"Where are you going? Add your first stop."</p>
    } else {
      <Stops/>
    }
    <button on.click={add_stop()}><Icon name={icons.plus}/>"Add a stop"</button>
  </div>
}

view Stops() {
  <Sortable
    items={@itinerary.stops}
    id={stop => stop.id}
    name={stop => stop.place.label}
    label="Stops"
    by_handle_only={true}
    class="stops"
    on.move={move_stop(value)}
  >
    view row(stop) {
      if @itinerary.stops.find_where(it => it.id == stop.id) is some(position) {
        <StopFields stop={stop} position={position}/>
      }
    }
  </Sortable>
}

fn add_stop() {
  id = planner.new_id()
  planner.change(plan => plan.add_stop(id))
  Window.focus("place-{planner.plan.trip.stops.size}")
}

fn move_stop(move: sortable.Move<Int>) {
  planner.change(plan => move.apply(edit plan.trip.stops, stop => stop.id))
}

view StopFields(stop: Stop, position: Size) {
  live number = position + 1
  live arrival = @itinerary.arrival_day(position)

  <div class="stop">
    <small class="when">{date_span(@itinerary, @arrival, @arrival + stop.nights)}</small>
    <button
      class="icon ghost small"
      aria-label="Remove stop {@number}"
      on.click={planner.change(plan => plan.trip.stops.retain(it => it.id != stop.id))}
    >
      <Icon name={icons.x}/>
    </button>
    <select
      id="place-{@number}"
      aria-label="Country for stop {@number}"
      value={stop.place}
      on.change={planner.change_stop(stop.id, it => it.place = value)}
    >
      <PlaceOptions/>
    </select>
    <div class="input">
      <input
        type="number"
        min="0"
        max={trip.max_nights}
        aria-label="Nights at stop {@number}"
        value={stop.nights}
        on.change={planner.change_stop(stop.id, it => it.nights = value)}
      />
      <span>
        if stop.nights == 1 { "night" } else { "nights" }
      </span>
    </div>
    <ActivityPicker stop={stop} number={@number}/>
  </div>
}

view PlaceOptions() {
  for region in Region.all {
    <optgroup label={region.label}>
      for place in Place.all if place.region == region {
        <option value={place.name}>{place.label}</option>
      }
    </optgroup>
  }
}

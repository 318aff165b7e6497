// The dialog in which a trip is added or changed.
import icons { Icon }
import locale
import widgets/dialog
import widgets/toasts
import ./fields { PlaceOptions }
import ./tick_notice { tell_of_ticks }
import ../rules/places { Place }
import ../rules/trip { Trip }
import ../state
import ../trip_form { TripForm, When, form_of, new_form }
import ../words { duration }

var opened: TripForm? = none

pub fn add_trip() {
  today = locale.local_date(Clock.now()) else panic("today has a date")
  @opened = new_form(today)
}

pub fn edit_trip(trip: Trip) { @opened = form_of(trip) }

pub view TripEditor() {
  if @opened is some(start) { <EditorDialog start={start}/> }
}

view EditorDialog(start: TripForm) {
  var form = start
  var has_tried = false
  var as_opened = state.trips.first_where(trip => trip.id == start.id)

  live title = if start.id is none { "New trip" } else { "Edit trip" }
  live problem = if @has_tried { problem_in(@form) } else { none }

  fn save() {
    @has_tried = true
    journey = @form.itinerary() catch _ { return }
    name = if @form.name.is_blank() { @form.default_name() } else { Text(@form.name.trim()) }

    // Only the trip as it was opened may be replaced. Another tab may have changed it since.
    state.catch_up()
    original = copy state.trips.first_where(trip => form_of(trip) == start)
    id = original?.id else state.saved.unused_id()
    before = original else @as_opened else Trip { id, name, itinerary: journey }
    var after = Trip { ..before, id, name }
    after.reroute(state.guidance.definitions, journey)
    if not state.change(it => it.put_trip(after)) { return }
    tell_of_ticks(before, after)
    if original?.id != start.id {
      toasts.show("Another tab had changed that trip, so yours is saved as a new one.")
    }

    state.open(id)
    @opened = none
  }

  // A stray click outside mustn't throw away a half-typed itinerary.
  <dialog.AlertDialog class="editor" aria-label={@title} on.close={@opened = none}>
    <form novalidate on.submit={save()}>
      <h2>{@title}</h2>
      <div class="basics">
        <label>
          "Name" <input placeholder={@form.default_name()} value={edit @form.name}/>
        </label>
        <label>"Home" <select value={edit @form.home}><PlaceOptions/></select></label>
      </div>
      <p class="muted">"Give local times on the 24-hour clock, as they are on the tickets."</p>
      <div class="legs" tabindex="-1">
        for index in 0..@form.legs.size { <LegFields form={edit @form} index={index}/> }
      </div>
      if @problem is some(text) { <p class="alert danger" role="alert">{text}</p> }
      <footer>
        <button type="button" class="ghost add" on.click={@form.add_stop()}>
          <Icon name={icons.plus}/>"Add a stop"
        </button>
        <button type="button" on.click={@opened = none}>"Cancel"</button>
        <button class="primary">"Save trip"</button>
      </footer>
    </form>
  </dialog.AlertDialog>
}

fn problem_in(form: TripForm) -> Text? {
  _ = form.itinerary() catch problem { return problem.text }
  none
}

view LegFields(edit form: TripForm, index: Int) {
  if index >= @form.legs.size { return }

  name = "Leg {index + 1}"
  is_last = index == @form.legs.size - 1

  <div class="leg" role="group" aria-label={name}>
    <div class="leg-route">
      <b>"{name}: {@form.origin(index).label} to"</b>
      if is_last {
        <b>{@form.home.label}</b>
      } else {
        <select aria-label="{name} destination" value={edit @form.legs[index].to}>
          <PlaceOptions/>
        </select>
      }
      if @form.minutes_of(index) is some(minutes) {
        <span class="takes">"takes {duration(minutes)}"</span>
      }
      if not is_last and @form.legs.size > 2 {
        <button
          type="button"
          class="ghost small remove"
          aria-label="Remove the stop after {name}"
          data-no-double-press=""
          on.click={@form.remove_stop(index)}
        >
          "Remove stop"
        </button>
      }
    </div>
    // allow(old-index): nothing waits between a keystroke and its write.
    <WhenFields
      when={edit @form.legs[index].leaves}
      place={@form.origin(index)}
      verb="Leaves"
      label="{name} departure"
    />
    // allow(old-index): nothing waits between a keystroke and its write.
    <WhenFields
      when={edit @form.legs[index].arrives}
      place={@form.destination(index)}
      verb="Arrives"
      label="{name} arrival"
    />
    if not is_last {
      <label class="connection">
        // allow(old-index): nothing waits between a click and its write.
        <input type="checkbox" checked={edit @form.legs[index].is_connection}/>
        "The stop after {name} is a connection"
      </label>
    }
  </div>
}

view WhenFields(edit when: When, place: Place, verb: Str, label: Str) {
  <div class="when">
    <small>"{verb}, {place.label} time"</small>
    <input type="date" aria-label="{label} date" value={edit @when.date}/>
    <input aria-label="{label} time" placeholder="hh:mm" value={edit @when.time}/>
    if @when.is_ambiguous(place) {
      <label>
        <input type="checkbox" checked={edit @when.is_second}/>"After the clocks go back"
      </label>
    }
  </div>
}

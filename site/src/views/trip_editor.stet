// The dialog in which a trip is added or changed.
import icons { Icon }
import locale
import time
import widgets/dialog
import widgets/toasts
import ./fields { PlaceOptions }
import ./tick_notice { tell_of_ticks }
import ../rules/itinerary { Itinerary }
import ../rules/places { Place }
import ../rules/trip { Trip }
import ../state
import ../trip_edit { TripEdit, plan_edit }
import ../trip_form { TripForm, When, form_of, new_form }
import ../words { duration }

type Editing = new_trip(today: time.Date) | saved_trip(as_opened: Trip)

var editing: Editing? = none

pub fn add_trip() {
  @editing = :new_trip(locale.local_date(Clock.now()) else panic("today has a date"))
}

pub fn edit_trip(trip: Trip) { @editing = :saved_trip(trip) }

// The editor stays open if the save isn't made.
fn save_trip(as_opened: Trip?, name: Str, itinerary: Itinerary) {
  state.catch_up()
  planned = plan_edit(state.saved, as_opened, name, itinerary)
  if not state.change(it => it.put_trip(planned.after)) { return }
  tell_of(planned)
  state.open(planned.after.id)
  @editing = none
}

fn tell_of(planned: TripEdit) {
  tell_of_ticks(planned.before, planned.after)
  if planned.has_clashed {
    toasts.show("Another tab had changed that trip, so yours is saved as a new one.")
  }
}

pub view TripEditor() {
  match @editing {
    some(:new_trip(today)) => <EditorDialog as_opened={none} first_form={new_form(today)}/>
    some(:saved_trip(trip)) => <EditorDialog as_opened={trip} first_form={form_of(trip)}/>
    none => {}
  }
}

view EditorDialog(as_opened: Trip?, first_form: TripForm) {
  var form = first_form
  var has_tried = false

  live title = if as_opened is none { "New trip" } else { "Edit trip" }
  live problem = if @has_tried { @form.problem() } else { none }

  fn submit() {
    @has_tried = true
    journey = @form.itinerary() catch _ { return }
    save_trip(as_opened, @form.name_to_save(), journey)
  }

  // A stray click outside mustn't throw away a half-typed itinerary.
  <dialog.AlertDialog class="editor" aria-label={@title} on.close={@editing = none}>
    <form novalidate on.submit={submit()}>
      <h2>{@title}</h2>
      <div class="basics">
        <label>
          "Name" <input placeholder={@form.default_name()} value={edit @form.name}/>
        </label>
        <label>"Home" <select value={edit @form.home}><PlaceOptions/></select></label>
      </div>
      <p class="muted">"Give local times on the 24-hour clock, as they are on the tickets."</p>
      <div class="legs" tabindex="-1">
        for index in 0..@form.legs.size { <LegFields form={edit @form} index={index}/> }
      </div>
      if @problem is some(text) { <p class="alert danger" role="alert">{text}</p> }
      <footer>
        <button type="button" class="ghost add" on.click={@form.add_stop()}>
          <Icon name={icons.plus}/>"Add a stop"
        </button>
        <button type="button" on.click={@editing = none}>"Cancel"</button>
        <button class="primary">"Save trip"</button>
      </footer>
    </form>
  </dialog.AlertDialog>
}

view LegFields(edit form: TripForm, index: Int) {
  if index >= @form.legs.size { return }

  name = "Leg {index + 1}"
  is_last = index == @form.legs.size - 1

  <div class="leg" role="group" aria-label={name}>
    <div class="leg-route">
      <b>"{name}: {@form.origin(index).label} to"</b>
      if is_last {
        <b>{@form.home.label}</b>
      } else {
        <select aria-label="{name} destination" value={edit @form.legs[index].to}>
          <PlaceOptions/>
        </select>
      }
      if @form.minutes_of(index) is some(minutes) {
        <span class="takes">"takes {duration(minutes)}"</span>
      }
      if not is_last and @form.legs.size > 2 {
        <button
          type="button"
          class="ghost small remove"
          aria-label="Remove the stop after {name}"
          data-no-double-press=""
          on.click={@form.remove_stop(index)}
        >
          "Remove stop"
        </button>
      }
    </div>
    // allow(old-index): nothing waits between a keystroke and its write.
    <WhenFields
      when={edit @form.legs[index].leaves}
      place={@form.origin(index)}
      verb="Leaves"
      label="{name} departure"
    />
    // allow(old-index): nothing waits between a keystroke and its write.
    <WhenFields
      when={edit @form.legs[index].arrives}
      place={@form.destination(index)}
      verb="Arrives"
      label="{name} arrival"
    />
    if not is_last {
      <label class="connection">
        // allow(old-index): nothing waits between a click and its write.
        <input type="checkbox" checked={edit @form.legs[index].is_connection}/>
        "The stop after {name} is a connection"
      </label>
    }
  </div>
}

view WhenFields(edit when: When, place: Place, verb: Str, label: Str) {
  <div class="when">
    <small>"{verb}, {place.label} time"</small>
    <input type="date" aria-label="{label} date" value={edit @when.date}/>
    <input aria-label="{label} time" placeholder="hh:mm" value={edit @when.time}/>
    if @when.is_ambiguous(place) {
      <label>
        <input type="checkbox" checked={edit @when.is_second}/>"After the clocks go back"
      </label>
    }
  </div>
}

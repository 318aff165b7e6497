// The blanks in a clause's sentence.
import widgets/toasts
import ../rules/clauses { Area, Hours, Scope }
import ../rules/clock { ClockTime }
import ../rules/places { Place, Region }
import ../typing { typed_time }
import ../words { clock_time }

// The browser's own time field may show a.m. and p.m., while the page uses the 24-hour clock.
pub view TimeField(minutes: Int, label: Str, on.change: ClockTime) {
  fn enter(text: Str) {
    if typed_time(text) is some(time) {
      on.change(time)
    } else {
      toasts.show("“{text}” isn’t a time. Use the 24-hour clock, as in 18:30.", kind: :warning)
    }
  }

  <input class="blank" aria-label={label} value={clock_time(minutes)} on.change={enter(value)}/>
}

pub view HoursField(hours: Hours, label: Str, on.change: Hours) {
  <input
    class="blank"
    inputmode="decimal"
    aria-label={label}
    value={hours}
    on.change={on.change(value)}
  />
}

pub view ScopeField(scope: Scope, label: Str, on.change: Scope) {
  <select class="blank" aria-label={label} value={scope} on.change={on.change(value)}>
    for choice in Scope.all { <option value={choice.name}>{choice.label}</option> }
  </select>
}

fn name_of(area: Area) -> Str {
  match area {
    :anywhere => "anywhere"
    :region(region) => region.name
    :city(city) => city.name
  }
}

fn area_named(name: Str) -> Area {
  if Region.from_name(name) is some(region) { return :region(region) }
  if Place.from_name(name) is some(city) { :city(city) } else { :anywhere }
}

pub view AreaField(area: Area, label: Str, on.change: Area) {
  <select
    class="blank"
    aria-label={label}
    value={name_of(area)}
    on.change={on.change(area_named(value))}
  >
    <option value="anywhere">"general"</option>
    for region in Region.all { <option value={region.name}>{region.label}</option> }
    <PlaceOptions/>
  </select>
}

pub view PlaceOptions() {
  for region in Region.all {
    <optgroup label="In {region.label}">
      for place in Place.all if place.region == region {
        <option value={place.name}>{place.label}</option>
      }
    </optgroup>
  }
}

// Tells the officer what her last edit did to a trip's ticks.
import widgets/toasts
import ../rules/trip { Trip }
import ../state
import ../tick_report { TickReport, report_on_ticks }

var latest: (Trip, TickReport)? = none

// The notice is of one itinerary, and goes if that's undone or changed again.
live is_current = @latest is some((edited, _))
  and state.trips.any(trip => trip.id == edited.id and trip.itinerary == edited.itinerary)

pub fn tell_of_ticks(before: Trip, after: Trip) {
  @latest = report_on_ticks(state.guidance, before, after).map(report => (after, report))
}

task show_notice {
  run while @is_current
  restart on @latest

  (_, report) = @latest else return

  // Only a toast with a button goes when its task stops. Ticks that were lost wait to be read.
  _ = await toasts.show_with_button(
    report.text,
    "OK",
    kind: if report.has_lost_ticks { :warning } else { :info },
    duration: if report.has_lost_ticks { 0s } else { 10s },
  )
  @latest = none
}

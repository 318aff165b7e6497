// What the draft pays: for one trip in full, or for all of them side by side.
import icons { Icon }
import widgets/tabs
import ./comparison { Comparison }
import ./trip_editor { add_trip }
import ./trip_panel { TripPanel }
import ./trip_tiles { TripTiles }
import ../state { Tab }

pub view Results() {
  <section class="results" tabindex="-1" aria-label="Trips">
    if state.is_unreadable {
      <p class="alert warning" role="alert">
        "What was saved in this browser couldn’t be read, so these are the samples."
      </p>
    }
    <div class="results-bar">
      <tabs.Tabs
        id="results"
        aria-label="View"
        items={Tab.all}
        selected={state.tab}
        on.select={state.show_tab(value)}
      >
        view label(tab) { {tab.label} }
      </tabs.Tabs>
      <button class="small" on.click={add_trip()}><Icon name={icons.plus}/>"New trip"</button>
    </div>
    <tabs.Panel id="results">
      if state.tab == :all_trips {
        <Comparison/>
      } else if state.open_trip is some(trip) {
        <TripTiles/>
        <TripPanel key={trip.id} booked={trip}/>
      } else {
        <p class="empty">"There are no trips. Add one to see what the draft pays for it."</p>
      }
    </tabs.Panel>
  </section>
}

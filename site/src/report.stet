// How the last ride went.
import ./park
import ./repair_lists { AskButton }
import ./rules/drops
import ./rules/playback { Playback }
import ./rules/ride { Ride }
import ./rules/wording
import ./sharing { ShareButtons }
import ./souvenir { SaveButton, Souvenir }

pub view Report() {
  <div class="report">
    <p class="sr-only" role="status">
      if park.finished is some(ride) { {wording.headline(ride)} }
    </p>
    if park.finished is not none and park.trip is some(trip) {
      <Outcome trip={trip}/>
      <Souvenir trip={trip}/>
    } else {
      <p class="tip">
        "Each letter sets the track's height. The car is hauled up to the first one, and then has only gravity, so "
        <strong>"start high"</strong>
        ". A "
        <strong>"big drop"</strong>
        " is an unbroken fall of {drops.big_drop} levels or more, such as from O to E."
      </p>
    }
  </div>
}

view Outcome(trip: Playback) {
  <div class="outcome">
    <h2 class.stalled={not trip.ride.is_home()}>{wording.headline(trip.ride)}</h2>
    if wording.advice(trip.ride) is some(advice) {
      <p>{advice}</p>
    } else {
      <Figures ride={trip.ride}/>
    }
    <div class="keepsakes">
      if not park.is_pleased { <AskButton/> }
      <SaveButton trip={trip}/>
      <ShareButtons ride={trip.ride}/>
    </div>
  </div>
}

view Figures(ride: Ride) {
  <dl class="figures">
    <div><dt>"Big drops"</dt><dd>{ride.big_drops()}</dd></div>
    <div><dt>"Deepest"</dt><dd>{ride.deepest_drop().with_noun("level", "levels")}</dd></div>
    <div><dt>"Top speed"</dt><dd>{wording.speed(ride.top_speed())}</dd></div>
    if ride.finish_speed() is some(speed) {
      <div><dt>"Finish"</dt><dd>{wording.speed(speed)}</dd></div>
    }
  </dl>
}

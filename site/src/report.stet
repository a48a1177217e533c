// How the last ride went.
import ./park
import ./rules/ride { Ride }
import ./rules/wording

pub view Report() {
  <div class="report" role="status">
    if park.finished is some(ride) {
      <div class="outcome">
        <h2 class.stalled={not ride.is_home()}>{wording.headline(ride)}</h2>
        if wording.advice(ride) is some(advice) { <p>{advice}</p> } else { <Figures ride={ride}/> }
      </div>
    } else {
      <p class="tip">
        "Each letter sets the track's height. The car is hauled up to the first one, and after that it has only gravity, so "
        <strong>"start high"</strong>
        ". Friction takes a level off its reach every four letters."
      </p>
    }
  </div>
}

view Figures(ride: Ride) {
  <dl class="figures">
    <div><dt>"Big drops"</dt><dd>{ride.big_drops()}</dd></div>
    <div><dt>"Deepest"</dt><dd>{ride.deepest_drop().with_noun("level", "levels")}</dd></div>
    <div><dt>"Top speed"</dt><dd>{wording.speed(ride.top_speed())}</dd></div>
    if ride.finish_speed() is some(speed) {
      <div><dt>"Finish"</dt><dd>{wording.speed(speed)}</dd></div>
    }
  </dl>
}

// What stands in the park: the text that was typed, the track that's drawn for it, and the car's
// trip if it has been sent. They're kept together so that they can't get out of step.
import ./layout { Layout, levels_on }
import ./letters { heights_in }
import ./phrase
import ./playback { Playback }
import ./ride { Ride }

pub type Plot {
  pub readonly text: Text,
  pub readonly layout: Layout,
  pub readonly trip: Playback? = none,
}
  claim levels_on(@layout.signs) == heights_in(@text)
  // A trip is always of the phrase that's on show, and on the track that's drawn.
  claim if @trip is some(current) { current.ride.phrase.words == phrase.words_in(@text) }
  claim if @trip is some(current) { current.ride.run.track == @layout.track }

pub fn Plot.new(text: Str) -> Plot {
  claim result.text == text and result.trip is none

  Plot { text, layout: Layout(text) }
}

// Returns false unless the text is a phrase that can be built.
pub fn Plot.send_car(edit self) -> Bool {
  claim result == phrase.can_be_built(@text)
  claim @text == old @text and (not result or @trip is not none)

  @trip = Playback(Ride.of(@text) else return false)
  true
}

pub fn Plot.end_trip(edit self) { @trip = none }

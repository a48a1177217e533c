// What stands in the park: the text that was typed, the track that's drawn for it, the car's
// trip if it has been sent, and the mechanic if they've been asked. They're kept together so that
// they can't get out of step.
import ./layout { Layout, levels_on }
import ./letters { heights_in }
import ./mechanic { Repairs, Row }
import ./phrase
import ./playback { Playback }
import ./request { Request }
import ./ride { Ride }

// The mechanic's lists, the text that was ridden, and the row that's being tried in its place.
pub type Visit { pub readonly repairs: Repairs, ridden: Text, pub readonly chosen: Row? = none }
  claim if @chosen is some(row) { @repairs.has(row) }

fn Visit.text(self) -> Text {
  row = @chosen else return @ridden
  @repairs.list(row.goal)[row.position].text
}

pub type Plot {
  pub readonly text: Text,
  pub readonly layout: Layout,
  pub readonly trip: Playback? = none,
  pub readonly visit: Visit? = none,
}
  claim levels_on(@layout.signs) == heights_in(@text)
  // A trip is always of the phrase that's on show, and on the track that's drawn.
  claim if @trip is some(current) { current.ride.phrase.words == phrase.words_in(@text) }
  claim if @trip is some(current) { current.ride.run.track == @layout.track }
  // The field has the row that's marked, or else the text that was ridden.
  claim if @visit is some(current) { @text == current.text() }

pub fn Plot.new(text: Str) -> Plot {
  claim result.text == text and result.trip is none and result.visit is none

  Plot { text, layout: Layout(text) }
}

// Returns false unless the text is a phrase that can be built.
pub fn Plot.send_car(edit self) -> Bool {
  claim result == phrase.can_be_built(@text)
  claim @text == old @text and (not result or @trip is not none)
  claim not result or @visit is none

  @trip = Playback(Ride.of(@text) else return false)
  @visit = none
  true
}

// A trip and its repairs are only for the rider who took it.
pub fn Plot.end_turn(edit self) {
  claim @text == old @text and @trip is none and @visit is none

  @trip = none
  @visit = none
}

pub fn Plot.ask_mechanic(edit self, asked: Request) {
  claim @text == old @text and identical(@trip, old @trip)
  claim if @trip is not none {
    @visit is some(made) and made.repairs.wishes == asked.wishes and made.ridden == @text
  }

  current = @trip else return
  @visit = Visit { repairs: mechanic.repairs_for(current.ride, asked), ridden: @text }
}

// Builds a row's repair, or with none, the text that was ridden. The car isn't sent.
pub fn Plot.choose(edit self, row: Row?) {
  require if @visit is some(current) and row is some(wanted) { current.repairs.has(wanted) }
  claim @trip is none or identical(self, old self)
  claim if old @visit is some(before) and before.chosen != row {
    @trip is none and @visit == Visit { ..before, chosen: row }
  }

  before = @visit else return
  if before.chosen == row { return }
  visit = Visit { ..before, chosen: row }
  self = Plot { ..Plot(visit.text()), visit }
}

pub fn Plot.dismiss_mechanic(edit self) {
  claim @text == old @text and identical(@trip, old @trip) and @visit is none

  @visit = none
}

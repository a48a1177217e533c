// The sentences that the page says about a phrase and its ride.
import ./layout { Layout }
import ./letters { letter_at }
import ./phrase { Problem }
import ./playback { Car }
import ./ride { Ride }
import ./run

pub fn problem(found: Problem) -> Text {
  match found {
    :empty => "Type a phrase. A is on the ground, and Z is the highest peak."
    :unlisted(word) => "“{word}” isn't in the word list."
    :too_short => "A ride needs at least {phrase.fewest_letters} letters."
    :too_long(excess) => "That's {excess.with_noun("letter", "letters")} too many. The park has room for {phrase.most_letters}."
  }
}

pub fn big_drops(count: Int) -> Text { count.with_noun("big drop", "big drops") }

pub fn speed(kilometers_an_hour: Int) -> Text { "{kilometers_an_hour} km/h" }

// This stands in for the picture, for someone who can't see it.
pub fn description(shown: Layout) -> Text {
  if shown.signs.is_empty() { return "An empty fairground" }
  "A coaster through the letters {shown.signs.map(sign => letter_at(sign.level)).join(" ")}"
}

pub fn caption(car: Car) -> Text {
  match car.stage {
    :boarding | :hauling => "Up we go…"
    :pausing => "Hold on…"
    :coasting | :stopped => speed(ride.kilometers_an_hour(car.spare))
    :rolling_back => "Rolling back!"
  }
}

pub fn headline(tried: Ride) -> Text {
  index = tried.stalled_before() else return "The car made it home!"
  if index == 1 { return "The car never got going." }
  "The car stalled before the {letter_at(tried.phrase.levels[index])} in “{tried.phrase.word_at(index)}”."
}

// Says what to change. Returns none for a ride that got home.
pub fn advice(tried: Ride) -> Text? {
  index = try tried.stalled_before()
  if index == 1 {
    return "The second letter has to be lower than the first, or the car can't roll forward."
  }

  match run.highest_cleared(tried.phrase.levels[0], index) {
    some(level) => "By then it could get over nothing higher than {letter_at(level)}. Start higher, or try lower letters."
    none => "Friction had taken all its energy. Start higher, or try a shorter phrase."
  }
}

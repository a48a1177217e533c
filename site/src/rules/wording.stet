// The sentences that the page says about a phrase and its ride.
import ./layout { Layout }
import ./letters { letter_at }
import ./phrase { Problem }
import ./playback { Car }
import ./request { Wish }
import ./ride { Ride }
import ./riders { Rider }
import ./run
import ./steps { Draft, Step }

pub fn problem(found: Problem) -> Text {
  match found {
    :empty => "A is the lowest, and Z the highest."
    :unlisted(word) => "“{word}” isn't in the word list."
    :too_short => "A ride needs at least {phrase.fewest_letters} letters."
    :too_long(excess) =>
      "That's {excess.with_noun("letter", "letters")} over the limit of {phrase.most_letters}."
  }
}

pub fn big_drops(count: Int) -> Text { count.with_noun("big drop", "big drops") }

pub fn speed(kilometers_an_hour: Int) -> Text { "{kilometers_an_hour} km/h" }

// This stands in for the picture, for someone who can't see it.
pub fn description(shown: Layout) -> Text {
  if shown.signs.is_empty() { return "An empty fairground" }
  "A coaster through the letters {shown.signs.map(sign => letter_at(sign.level)).join(" ")}"
}

pub fn caption(car: Car) -> Text {
  match car.stage {
    :boarding | :hauling => "Up we go…"
    :pausing => "Hold on…"
    :coasting | :stopped => speed(ride.kilometers_an_hour(car.spare))
    :rolling_back => "Rolling back!"
  }
}

pub fn headline(tried: Ride) -> Text {
  index = tried.stalled_before() else return "The car made it home!"
  if index == 1 { return "The car never got going." }
  "The car stalled before the {letter_at(tried.phrase.levels[index])} in “{tried.phrase.word_at(index)}”."
}

// Says what to change. Returns none for a ride that got home.
pub fn advice(tried: Ride) -> Text? {
  index = try tried.stalled_before()
  if index == 1 {
    return "The second letter has to be lower than the first, or the car can't roll forward."
  }

  levels = tried.phrase.levels
  would_height_help = run.clears(letters.top_level, index, levels[index])
  match run.highest_cleared(levels[0], index) {
    some(level) => {
      remedy = if would_height_help {
        "Start higher, or try lower letters."
      } else {
        "No start is high enough, so try a lower letter there."
      }

      "By then it could get over nothing higher than {letter_at(level)}. {remedy}"
    }
    none => {
      remedy = if would_height_help {
        "Start higher, or try a shorter phrase."
      } else {
        "Try a shorter phrase."
      }

      "Friction had taken all its energy. {remedy}"
    }
  }
}

// The line under the picture of a ride.
pub fn souvenir(tried: Ride, rider: Rider) -> Text {
  if tried.stalled_before() is some(index) {
    letter = letter_at(tried.phrase.levels[index])
    return "{rider.name} is still out there, somewhere before the {letter}."
  }

  "{rider.name} rode home · {big_drops(tried.big_drops())} · top speed {speed(tried.top_speed())}"
}

pub fn wish(asked: Wish) -> Text {
  match asked {
    :big_drops(0) => "No big drops at all"
    :big_drops(count) => "Exactly {big_drops(count)}"
    :plunge(depth) => "A drop of {depth} levels or more"
    :gentle_finish => "A gentle finish, under {speed(request.gentle_speed)}"
    :flying_finish => "A flying finish, at {speed(request.flying_speed)} or more"
    :hilltop_crawl => "A hilltop crawl, under {speed(request.crawling_speed)}"
    :touch_ground => "Touch the ground with an A"
    :stay_above(level) => "Never go lower than {letter_at(level)}"
    :low_lift(level) => "Start no higher than {letter_at(level)}"
    :level_stretch => "A level stretch, from a doubled letter"
    :long_ride(size) => "At least {size} letters"
    :short_ride(size) => "At most {size} letters"
  }
}

// What a ride did about a wish.
pub fn measure(asked: Wish, tried: Ride) -> Text {
  match asked {
    :big_drops(_) => big_drops(tried.big_drops())
    :plunge(_) => tried.deepest_drop().with_noun("level", "levels")
    :gentle_finish | :flying_finish => tried.finish_speed().map(speed) else "no finish"
    :hilltop_crawl => tried.slowest_hilltop().map(speed) else "no hilltop"
    :touch_ground | :stay_above(_) => "down to {letter_at(tried.lowest_level())}"
    :low_lift(_) => "from {letter_at(tried.phrase.levels[0])}"
    :level_stretch => if tried.has_level_stretch() { "yes" } else { "none" }
    :long_ride(_) | :short_ride(_) => "{tried.phrase.levels.size} letters"
  }
}

const cheers: List<Text> = [
  "That's the one! Again, again!",
  "Just what I asked for. I'm telling everyone.",
  "Perfect. My knees are still wobbling.",
]

// What a rider says before a ride, or after one.
pub fn remark(rider: Rider, finished: Ride?) -> Text {
  tried = finished else return rider.remark
  if not tried.is_home() { return "Hello? I was rather hoping to get home." }
  if not rider.request.is_met_by(tried) {
    return "That was fun, but it's not quite what I asked for."
  }

  cheers[tried.phrase.levels.size % cheers.size]
}

// Shows the first few words of a phrase, and a dot for each letter of the rest.
pub fn hint(words: [Text], shown: Int) -> Text {
  List
    .filled_by(words.size, i => if i < shown { words[i] } else { "·".repeat(words[i].size) })
    .join(" ")
}

// Says what a repair changed. A change that's made again and again is only told once.
pub fn changes(draft: Draft) -> Text {
  var counts = Map<Text, Int>()
  for told in draft.steps.filter_map(change) { counts.get_or_insert(told, 0) += 1 }
  counts.map((told, count) => if count == 1 { told } else { "{told} ({count} times)" }).join(", ")
}

fn change(step: Step) -> Text? {
  match step {
    :keep(_) => none
    :swap(from, to) => "“{to}” for “{from}”"
    :add(word) => "“{word}” added"
    :remove(word) => "“{word}” removed"
  }
}

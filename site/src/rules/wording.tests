import ./samples { listed_text, ride_of }
import ./track { Track, span }

test "each kind of wish is worded, and measured from the right figure" {
  tried = ride_of("red panda")
  rows: List<(Wish, Text, Text)> = [
    (:big_drops(0), "No big drops at all", "3 big drops"),
    (:big_drops(1), "Exactly 1 big drop", "3 big drops"),
    (:plunge(20), "A drop of 20 levels or more", "15 levels"),
    (:gentle_finish, "A gentle finish, under 40 km/h", "88 km/h"),
    (:flying_finish, "A flying finish, at 90 km/h or more", "88 km/h"),
    (:hilltop_crawl, "A hilltop crawl, under 25 km/h", "25 km/h"),
    (:touch_ground, "Touch the ground with an A", "down to A"),
    (:stay_above(3), "Never go lower than D", "down to A"),
    (:low_lift(14), "Start no higher than O", "from R"),
    (:level_stretch, "A level stretch, from a doubled letter", "none"),
    (:long_ride(20), "At least 20 letters", "8 letters"),
    (:short_ride(5), "At most 5 letters", "8 letters"),
  ]

  for (asked, words, figure) in rows {
    expect (wish(asked), measure(asked, tried)) == (words, figure)
  }
}

test "a stall names the word that it's in, at either end of that word" {
  for (text, expected) in [("we zoom", "Z in “zoom”"), ("we fly home", "Y in “fly”")] {
    tried = ride_of(text)
    expect headline(tried) == "The car stalled before the {expected}."
  }
}

test "the speedometer goes by the energy that the car has to spare" {
  expect caption(Car { stage: :coasting, place: 3.0, energy: 24.25, spare: 7.25 }) == "61 km/h"
}

fn advice_for(text: Str) -> Text { advice(ride_of(text)) else panic("that ride gets home") }

test "a ride that starts at Z isn't told to start higher" {
  expect advice_for("zebra zebra")
    == "By then it could get over nothing higher than X. No start is high enough, so try a lower letter there."
}

test "the advice is to start higher just when a car from Z would get past that letter" (
  picks: List<u16>,
) {
  text = listed_text(picks, most_words: 3)
  tried = Ride.of("{each("we", "zoo", "red", "cab a a a a a")} {text}") else return
  index = tried.stalled_before() else return
  var levels = tried.phrase.levels
  levels[0] = 25
  would_help = run.Run(Track { levels }).marks.any(mark => mark.point == index * span)
  expect advice_for(tried.phrase.text()).contains("Start higher") == would_help
}

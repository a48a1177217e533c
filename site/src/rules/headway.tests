import ./ride { Ride }
import ./samples { listed_word }

fn headway_through(texts: [Text]) -> Headway? {
  var headway = start
  for text in texts {
    headway = try headway.after(Stretch(letters.levels_of(text)))
  }

  headway
}

test "a car makes a whole ride's headway just when it really gets home" (picks: List<u16>) {
  texts = [Text(each("", "i", "ye", "the old", "zebra"))] + picks.map(listed_word)
  expect (headway_through(texts)?.is_whole_ride() == true)
    == (Ride.of(texts.join(" "))?.is_home() == true)
}

test "a tie is a stall, and 32 letters are the most" {
  // Four letters after an I, the car's reach is level with the H.
  expect headway_through(["i", "a a", "h"]) == Headway { release: 8, size: 4 }
  expect headway_through(["i", "a a a", "h"]) is none
  expect headway_through(["z", "a".repeat(31)]) == Headway { release: 25, size: 32 }
  expect headway_through(["z", "a".repeat(32)]) is none
  expect headway_through(["z{"a".repeat(32)}"]) is none
}

import codec
import sha256
import ./request { Wish }
import ./samples { ride_of }
import ./words

test "each regular asks for what their remark says" {
  expected: List<List<Wish>> = [
    [:big_drops(2)],
    [:plunge(24), :flying_finish],
    [:big_drops(3), :gentle_finish],
    [:low_lift(14), :big_drops(1), :gentle_finish],
    [:low_lift(17), :big_drops(3), :touch_ground],
    [:big_drops(2), :stay_above(8), :level_stretch],
    [:big_drops(5), :hilltop_crawl],
    [:big_drops(3), :stay_above(3), :gentle_finish],
    [:big_drops(0), :long_ride(19)],
    [:big_drops(5), :hilltop_crawl, :level_stretch, :gentle_finish],
    [:big_drops(9), :long_ride(27)],
    [:big_drops(7), :hilltop_crawl, :long_ride(28)],
  ]

  expect List.filled_by(regular_count, number => rider_at(number).request.wishes) == expected
}

test "every rider has a wish, and is pleased when their own phrase is typed in" (number: u16) {
  rider = rider_at(number)
  typed = ride_of(rider.request.source.phrase.text())
  expect rider.request.wishes.size > 0 and rider.request.is_met_by(typed)
  expect rider.face == face_at(number)
}

test "passers-by only use words from the list" {
  for word in "{openers} {creatures} {deeds} {endings}".words() { expect words.is_listed(word) }
}

test "a dare has to come from a phrase that gets home" {
  expect daring_friend(each("maze", "zxq", "")) is none
  expect daring_friend("zebra")?.request.wishes
    == some([:big_drops(2), :flying_finish, :short_ride(5), :plunge(24)])
}

// A player's answers are saved by their rider's number. If one of the next two tests fails, someone
// who comes back would find an answer filed under a request that it wasn't for. So don't update
// these: keep what each number asks for, or move the saved answers to a new slot.
test "a passer-by goes on asking for the same things" {
  expect [12, 13, 14, 15, 255, 65536, 4294967296].map(number => line_for(number)) == [
    "12 your monks glide high: drops 2, long 18, plunge 12",
    "13 wise monks sing on: drops 3, above 4, long 15",
    "14 yellow pandas leap back: drops 5, close, plunge 22",
    "15 weird chickens glide on: drops 3, above 2, long 20",
    "255 yellow robots sing again: drops 4, close, long 21, plunge 21",
    "65536 zany mice slide again: drops 3, close, ground, long 18",
    "4294967296 young penguins ski back: drops 5, plunge 18",
  ]
}

test "so do all of the first thousand riders" {
  lines = List.filled_by(1000, number => line_for(number))
  expect codec.hex(sha256.sha256(lines.join("\n").bytes))
    == "2e8169f46f93fde46aa7b65f4077262d2305cc4870284673749819f64ad6ed68"
}

// One line for a rider, which doesn't depend on how the page or the code names a wish.
fn line_for(number: Size) -> Text {
  asked = rider_at(number).request
  wishes = asked.wishes.map(wish => match wish {
    :big_drops(count) => "drops {count}"
    :plunge(depth) => "plunge {depth}"
    :gentle_finish => "gentle"
    :flying_finish => "flying"
    :hilltop_crawl => "close"
    :touch_ground => "ground"
    :stay_above(level) => "above {level}"
    :low_lift(level) => "lift {level}"
    :level_stretch => "level"
    :long_ride(size) => "long {size}"
    :short_ride(size) => "short {size}"
  })

  "{number} {asked.source.phrase.text()}: {wishes.join(", ")}"
}

test "a passer-by who runs out of tries still has a request" (seed: Size) {
  asked = made_up_request(seed, 0)
  expect asked.source.phrase.text() == last_resort and asked.wishes.size > 0
}

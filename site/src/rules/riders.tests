import ./request { Wish }
import ./words

test "each regular asks for what their remark says" {
  expected: List<List<Wish>> = [
    [:big_drops(2)],
    [:plunge(24), :flying_finish],
    [:big_drops(3), :gentle_finish],
    [:low_lift(14), :big_drops(1), :gentle_finish],
    [:low_lift(17), :big_drops(3), :touch_ground],
    [:big_drops(2), :stay_above(8), :level_stretch],
    [:big_drops(5), :close_call],
    [:big_drops(3), :stay_above(3), :gentle_finish],
    [:big_drops(0), :long_ride(19)],
    [:big_drops(5), :close_call, :level_stretch, :gentle_finish],
    [:big_drops(9), :long_ride(27)],
    [:big_drops(7), :close_call, :long_ride(28)],
  ]

  expect List.filled_by(regular_count, number => rider_at(number).request.wishes) == expected
}

test "every rider has a wish, and is pleased when their own phrase is typed in" (number: u16) {
  rider = rider_at(number)
  typed = Ride.of(rider.request.source.phrase.text()) else panic("the phrase can't be built")
  expect rider.request.wishes.size > 0 and rider.request.is_met_by(typed)
  expect rider.face == face_at(number)
}

test "passers-by only use words from the list" {
  for word in "{openers} {creatures} {deeds} {endings}".words() { expect words.is_listed(word) }
}

test "a dare has to come from a phrase that gets home" {
  expect daring_friend(each("maze", "zxq", "")) is none
  expect daring_friend("zebra")?.request.wishes
    == some([:big_drops(2), :flying_finish, :short_ride(5), :plunge(24)])
}

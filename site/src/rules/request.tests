import ./samples { ride_of }

fn request_from(text: Str, topics: [Topic]) -> Request {
  Request.from(ride_of(text), topics) else panic("that ride doesn't get home")
}

test "a request is read off its phrase, and leaves out what the phrase doesn't do" {
  expect request_from("wild goose chases", [:drops, :finish]).wishes
    == [:big_drops(3), :gentle_finish]
  expect request_from("zebra", Topic.all).wishes
    == [:big_drops(2), :plunge(24), :flying_finish, :touch_ground]
  expect request_from("toll", Topic.all).wishes
    == [:big_drops(0), :stay_above(11), :low_lift(19), :level_stretch]
}

test "a phrase that rolls back makes no request, and meets none" {
  expect Request.from(ride_of("maze"), Topic.all) is none
  expect Wish.big_drops(2).is_met_by(ride_of("maze"))
  expect not request_from("zebra", [:drops]).is_met_by(ride_of("maze"))
}

// Each row has a wish, a phrase that only just meets it, and one that only just doesn't.
const borderlines: List<(Wish, Text, Text)> = [
  (:big_drops(2), "zebra", "wild"),
  (:big_drops(2), "zebra", "wild goose chase"),
  (:plunge(22), "wag", "van"),
  (:gentle_finish, "robin", "rain"),
  (:flying_finish, "voice", "unfold"),
  (:hilltop_crawl, "needle", "thorn"),
  (:touch_ground, "wag", "web"),
  (:stay_above(4), "wet", "wed"),
  (:low_lift(19), "tea", "up"),
  (:level_stretch, "wall", "wail"),
  (:long_ride(5), "we win", "wild"),
  (:short_ride(4), "wild", "we win"),
]

test "each wish is met by one phrase and not by another" {
  (wish, good, bad) = borderlines[each(0..borderlines.size)]
  expect wish.is_met_by(ride_of(good))
  expect not wish.is_met_by(ride_of(bad))
}

test "a wish is judged the same from the letters alone" {
  (wish, good, bad) = borderlines[each(0..borderlines.size)]
  expect wish.would_be_met_on(letters.levels_of(good))
  expect not wish.would_be_met_on(letters.levels_of(bad))
}

// A speed's square is 127.1376 for each quarter level, and one of 39.5 is shown as 40. So the first
// is 39.5² / 127.1376, rounded up.
expect (gentle_quarters, flying_quarters, crawling_quarters) == (13, 64, 5)

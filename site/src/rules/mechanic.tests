import ./riders { Rider }
import ./samples { ride_of }
import ./slow_mechanic { Pick, Rows, vocabulary }

fn rows_of(repairs: Repairs) -> (Rows, Rows) {
  (
    repairs.to_get_home.map(repair => (repair.text, Int(repair.granted))),
    repairs.to_grant_more.map(repair => (repair.text, Int(repair.granted))),
  )
}

fn regular(name: Str) -> Rider {
  List.filled_by(riders.regular_count, riders.rider_at).first_where(rider => rider.name == name)
    else panic("there's no such regular")
}

fn lists_for(rider: Rider, text: Str) -> (Rows, Rows) {
  rows_of(repairs_for(ride_of(text), rider.request))
}

fn expect_lists(rider: Rider, text: Str, to_get_home: Rows, to_grant_more: Rows) {
  expect lists_for(rider, text) == (to_get_home, to_grant_more)
}

test "a stall gets both lists, and a phrase may be in both" {
  expect_lists(
    regular("Pip"),
    "Fish, and CHIPS!",
    [("wish and chips", 0), ("wash and chips", 0), ("we fish and chips", 0)],
    [("via and chips", 1), ("weigh and chips", 1), ("which and chips", 1)],
  )
  both: Rows = [("wish and chips", 2), ("wash and chips", 2), ("we fish and chips", 2)]
  expect_lists(regular("Nan"), "Fish, and CHIPS!", both, both)
}

test "a ride that got home only gets the repairs that grant the most wishes" {
  expect_lists(
    regular("Pip"),
    "wild goose chase",
    [],
    [("wild goose cafe", 1), ("wild goose cage", 1), ("wild goose cake", 1)],
  )
  expect_lists(
    regular("Nan"),
    "wild goose chase",
    [],
    [("wild goose chases", 2), ("wild goose cases", 2), ("wild goose chase as", 2)],
  )
  expect_lists(regular("Bongo"), "zebra", [], [("zebra awkward", 3), ("zebra narrowest", 3)])
  expect_lists(regular("Pip"), "young dragons breathe fire again", [], [])
}

test "if no single change gets home, there's just the nearest repair" {
  (typed, repaired) = each(
    ("the quick brown fox", "zag quick brown fog"),
    ("happy birthday to you", "warp bird to bob"),
    ("you ".repeat(10), "you{" bob".repeat(9)}"),
  )
  expect_lists(regular("Pip"), typed, [(repaired, 0)], [])
}

test "a repair may remove a word" {
  expect_lists(
    regular("Vix"),
    "wish you were here",
    [("zig you were here", 2), ("zip you were here", 2), ("you were here", 0)],
    [("zig you were here", 2), ("zip you were here", 2), ("zag you were here", 2)],
  )
}

test "the shortest and the longest phrases are repaired" {
  expect lists_for(regular("Pip"), "a a").0 == [("ha a", 0), ("i a", 0), ("i a a", 0)]
  expect lists_for(regular("Pip"), "a ".repeat(32)).0 == [("i{" a".repeat(31)}", 0)]
  expect_lists(
    regular("Ember"),
    "young pirates sail far from home again",
    [],
    [
      ("won pirates sail far from home again", 3),
      ("worn pirates sail far from home again", 3),
      ("young pirates sail far too home again", 3),
    ],
  )
}

test "a friend's dare is repaired like any request" {
  expect_lists(
    riders.daring_friend("zebra") else panic("a zebra gets home"),
    "maze",
    [("made", 1), ("make", 1), ("face", 1)],
    [("yard", 4), ("zebra", 4)],
  )
}

test "a single word is kept to get home, but may be swapped to grant more wishes" {
  expect_lists(
    regular("Pip"),
    "dog",
    [("so dog", 0), ("to dog", 0), ("up dog", 0)],
    [("ran dog", 1), ("shoe", 1), ("sip dog", 1)],
  )
  expect_lists(
    regular("Bramble"),
    "hello",
    [("so hello", 2), ("to hello", 1), ("up hello", 1)],
    [("meal", 3), ("nail", 3), ("neck", 3)],
  )
  both: Rows = [("zag rainbow", 2), ("zap rainbow", 2), ("zen rainbow", 2)]
  expect_lists(regular("Nan"), "rainbow", both, both)
}

test "a single word is kept for a friend's dare too, and the shortest added word is first" {
  expect_lists(
    riders.daring_friend("zebra") else panic("a zebra gets home"),
    "love",
    [("ye love", 2), ("yo love", 2), ("yak love", 3)],
    [("yard", 4), ("zebra", 4)],
  )
}

test "words are counted as they are for a ride" {
  expect_lists(
    regular("Pip"),
    "Cat!",
    [("we cat", 0), ("ye cat", 0), ("yo cat", 0)],
    [("sand", 1), ("scare", 1), ("scarf", 1)],
  )
  expect_lists(
    regular("Pip"),
    "hot-dog",
    [("rob dog", 0), ("rod dog", 0), ("shoe dog", 1)],
    [("shoe dog", 1), ("shop dog", 1), ("volt dog", 1)],
  )
}

test "a single word that got home only gets the repairs that grant more wishes" {
  expect_lists(
    regular("Nan"),
    "tiger",
    [],
    [("tiger clap", 2), ("tiger dodo", 2), ("tiger flap", 2)],
  )
}

test "if fewer than three added words get a single word home, no swap fills up the list" {
  repairs = repairs_from(["a", "dab", "dog", "jig", "so"], ride_of("dog"), [])
  expect rows_of(repairs).0 == [("so dog", 0)]
}

test "a single word that no added word gets home is still offered swaps" {
  expect lists_for(regular("Pip"), "happy").0 == [("ha", 0), ("had", 0), ("ramp", 0)]
  expect lists_for(regular("Pip"), "pizza").0 == [("idea", 0), ("panda", 1), ("pea", 0)]
  expect lists_for(regular("Pip"), "vortex").0 == [("vote", 0), ("voted", 0), ("votes", 0)]
}

test "the lists are the slow mechanic's, for any rider" (picks: [Pick; 3], number: u8) {
  ridden = Ride.of(picks[..each(1..=3)].map(pick => vocabulary[pick]).join(" ")) else return
  wishes = riders.rider_at(number).request.wishes
  expect rows_of(repairs_from(vocabulary, ridden, wishes))
    == slow_mechanic.lists_for(ridden, wishes, vocabulary)
}

test "with the whole word list too, the lists are the slow mechanic's" {
  set_time_limit(2m)
  ridden = ride_of(each("i i", "the old mill", "we we", "mill", "marshmallows"))
  asked = riders.rider_at(each(5, 9)).request
  expect rows_of(repairs_for(ridden, asked))
    == slow_mechanic.lists_for(ridden, asked.wishes, words.all)
}

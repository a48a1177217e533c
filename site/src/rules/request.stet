// What riders ask for. A request is only ever read off a ride that got home, so it can be met.
import ./drops
import ./letters { Level }
import ./ride { Ride, is_hilltop, is_slower_at }
import ./run { clears_every_letter }

// These speeds are in kilometers an hour.
pub const gentle_speed = 40
pub const flying_speed = 90
pub const crawling_speed = 25

// A car is shown a lower speed than those while it has fewer quarter levels than these to spare.
const gentle_quarters = quarters_to_show(gentle_speed)
const flying_quarters = quarters_to_show(flying_speed)
const crawling_quarters = quarters_to_show(crawling_speed)

// The fewest quarter levels that a car needs to spare, to be shown at least this speed.
fn quarters_to_show(speed: Int) -> Int {
  var quarters = 0
  while ride.kilometers_an_hour(F64(quarters) / 4.0) < speed { quarters += 1 }
  quarters
}

// Most rides start at W or above, so only a lower lift is worth asking for.
const high_lift = 22

// A ride of more letters than this is a long one.
const middling_length = 12

pub type Wish =
  | big_drops(count: Size)
  | plunge(depth: Int)
  | gentle_finish
  | flying_finish
  | hilltop_crawl
  | touch_ground
  | stay_above(level: Level)
  | low_lift(level: Level)
  | level_stretch
  | long_ride(letters: Size)
  | short_ride(letters: Size)

// What each wish means, for a car that gets home over letters of these heights. It shares nothing
// with the code that judges a ride, not even its constants, so keep the two apart.
pub spec fn Wish.is_granted_on(self, levels: [Level]) -> Bool {
  if levels.is_empty() { return false }
  last = levels.size - 1
  match self {
    :big_drops(count) => drops.big_drop_count(levels) == count
    :plunge(depth) => depth <= 0 or any foot in 0..=last { drops.ends_drop(levels, foot, depth) }
    :gentle_finish => is_slower_at(levels, last, 40)
    :flying_finish => not is_slower_at(levels, last, 90)
    :hilltop_crawl => any i in 0..last { is_hilltop(levels, i) and is_slower_at(levels, i, 25) }
    :touch_ground => levels.has(0)
    :stay_above(floor) => every level in levels { level >= floor }
    :low_lift(ceiling) => levels[0] <= ceiling
    :level_stretch => any i in 0..last { levels[i] == levels[i + 1] }
    :long_ride(size) => levels.size >= size
    :short_ride(size) => levels.size <= size
  }
}

// Whether a car gets home over letters of these heights, and grants every wish on the way.
pub spec fn grants_all(levels: [Level], wishes: [Wish]) -> Bool {
  clears_every_letter(levels) and every wish in wishes { wish.is_granted_on(levels) }
}

pub spec fn count_granted(levels: [Level], wishes: [Wish]) -> Int {
  if clears_every_letter(levels) { wishes.count(wish => wish.is_granted_on(levels)) } else { 0 }
}

pub fn Wish.is_met_by(self, tried: Ride) -> Bool {
  claim if tried.is_home() { result == @is_granted_on(tried.phrase.levels) }

  match self {
    :big_drops(count) => tried.big_drops() == count
    :plunge(depth) => tried.deepest_drop() >= depth
    :gentle_finish => tried.finish_speed() is some(speed) and speed < gentle_speed
    :flying_finish => tried.finish_speed() is some(speed) and speed >= flying_speed
    :hilltop_crawl => tried.slowest_hilltop() is some(speed) and speed < crawling_speed
    :touch_ground => tried.lowest_level() == 0
    :stay_above(level) => tried.lowest_level() >= level
    :low_lift(level) => tried.phrase.levels[0] <= level
    :level_stretch => tried.has_level_stretch()
    :long_ride(size) => tried.phrase.levels.size >= size
    :short_ride(size) => tried.phrase.levels.size <= size
  }
}

// Judges a phrase that would get home without riding it, which the mechanic has no time for.
pub fn Wish.would_be_met_on(self, levels: [Level]) -> Bool {
  require not levels.is_empty()
  claim result == @is_granted_on(levels)

  last = levels.size - 1
  match self {
    :big_drops(count) => drops.count_big_drops(levels) == count
    :plunge(depth) => drops.deepest_drop(levels) >= depth
    :gentle_finish => would_spare_under(gentle_quarters, levels, last)
    :flying_finish => not would_spare_under(flying_quarters, levels, last)
    :hilltop_crawl => would_crawl(levels)
    :touch_ground => levels.has(0)
    :stay_above(floor) => levels.all(level => level >= floor)
    :low_lift(ceiling) => levels[0] <= ceiling
    :level_stretch => ride.has_level_stretch_in(levels)
    :long_ride(size) => levels.size >= size
    :short_ride(size) => levels.size <= size
  }
}

fn would_spare_under(quarters: Int, levels: [Level], index: Size) -> Bool {
  quarters_to_spare = run.letters_a_level * (levels[0] - levels[index]) - index
  quarters_to_spare < quarters
}

fn would_crawl(levels: [Level]) -> Bool {
  for i in 1..levels.size - 1 {
    if ride.has_hilltop_at(levels, i) and would_spare_under(crawling_quarters, levels, i) {
      return true
    }
  }

  false
}

// A part of a ride that a rider may care about.
pub type Topic = drops | plunge | finish | hilltop | floor | lift | breather | length

// The wishes that a ride might inspire on one topic. It may not meet any of them.
fn Topic.candidates(self, source: Ride) -> List<Wish> {
  size = source.phrase.levels.size
  lowest = source.lowest_level()
  match self {
    :drops => [:big_drops(source.big_drops())]
    :plunge => if source.big_drops() > 0 { [:plunge(source.deepest_drop())] } else { [] }
    :finish => [:gentle_finish, :flying_finish]
    :hilltop => [:hilltop_crawl]
    :floor => if lowest == 0 { [:touch_ground] } else { [:stay_above(lowest)] }
    :lift => if source.phrase.levels[0] < high_lift {
      [:low_lift(source.phrase.levels[0])]
    } else {
      []
    }
    :breather => [:level_stretch]
    :length => if size > middling_length { [:long_ride(size)] } else { [:short_ride(size)] }
  }
}

pub const most_wishes = 4

pub type Request { pub readonly source: Ride, pub readonly wishes: List<Wish> }
  // Its source gets home, and grants every wish.
  claim grants_all(@source.phrase.levels, @wishes)
  claim @wishes.size <= most_wishes

// Asks for what a ride did on the first few topics that it has something to show for.
pub fn Request.from(take source: Ride, topics: [Topic]) -> Request? {
  claim (result is not none) == source.is_home()
  claim if result is some(request) { request.source == source }
  claim if result is some(request) and topics.has(:drops) { request.wishes.size > 0 }

  if not source.is_home() { return none }
  var wishes = topics.flat_map(topic => topic.candidates(source))
  wishes.retain(wish => wish.is_met_by(source))
  wishes.truncate(most_wishes)
  Request { source, wishes }
}

pub fn Request.is_met_by(self, tried: Ride) -> Bool {
  // Nobody is pleased by a ride that leaves them stranded or ignores one of their wishes, and
  // nobody turns down any other.
  claim result == grants_all(tried.phrase.levels, @wishes)

  tried.is_home() and @wishes.all(wish => wish.is_met_by(tried))
}

// Nobody is ever asked for the impossible.
pub proof fn can_be_met(request: Request) {
  claim if request.is_met_by(request.source) returns is_met { is_met }
}

// A slow mechanic, written from the rules in README.md. It makes every change in turn and rides
// what comes of it. It shares nothing with the real one's searches, so keep the two apart.
import ./request { Wish }
import ./ride { Ride }
import ./samples { ride_of }

// There are few enough to try every phrase. Some rhyme or begin alike, so that ties are common, and
// two are long enough to fill a ride.
pub const vocabulary: List<Text> = [
  "a", "bob", "butterflies", "i", "marshmallows", "me", "met", "to", "you", "zag", "zig",
]

pub type Pick = Int where 0 <= it < 11

pub data Found { words: List<Text>, changes: Int, edits: Int }

// Each row has a phrase and the number of wishes that it grants.
pub type Rows = List<(Text, Int)>

fn edits_between(from: [u8], to: [u8]) -> Int {
  var table = List.filled_by(from.size + 1, i => List.filled_by(to.size + 1, j => Int(i + j)))
  for i in 1..=from.size {
    for j in 1..=to.size {
      replaced = table[i - 1][j - 1] + if from[i - 1] == to[j - 1] { 0 } else { 1 }
      table[i][j] = min(replaced, min(table[i - 1][j], table[i][j - 1]) + 1)
    }
  }

  table[from.size][to.size]
}

// Every phrase that one more change makes from any of these, once each and nearest first.
fn changed_again(phrases: [Found], listed: [Text]) -> List<Found> {
  var made = List<Found>()
  for Found { words, changes, edits } in phrases {
    for at in 0..=words.size {
      var options = listed.map(added => (words[..at] + [added] + words[at..], Int(added.size)))
      if words.get(at) is some(word) {
        options.push((words[..at] + words[at + 1..], word.size))
        for other in listed.filter(other => other != word) {
          options.push((words[..at] + [other] + words[at + 1..], edits_between(word, other)))
        }
      }

      for (changed, cost) in options {
        made.push(Found { words: changed, changes: changes + 1, edits: edits + cost })
      }
    }
  }

  var seen = Set<List<Text>>()
  made.sorted_by(found => (found.edits, found.words[..])).filter(found => seen.add(found.words))
}

fn gets_home(words: [Text]) -> Bool {
  text = words.join("")
  for i in 1..text.size {
    if 4 * (Int(text[0]) - Int(text[i])) <= i { return false }
  }

  2 <= text.size <= 32
}

fn single_repairs(words: [Text], listed: [Text]) -> List<Found> {
  changed_again([Found { words, changes: 0, edits: 0 }], listed)
    .filter(found => Ride.of(found.words.join(" "))?.is_home() == true)
}

// Returns none if it takes more than so many changes.
pub fn nearest_repair(words: [Text], listed: [Text], most_changes: Int) -> Found? {
  var phrases: List<Found> = [Found { words, changes: 0, edits: 0 }]
  for _ in 0..most_changes {
    if phrases.any(found => gets_home(found.words)) { break }
    phrases = changed_again(phrases, listed)
  }

  phrases.first_where(found => gets_home(found.words))
}

// The rows to get home, and those to grant more wishes.
pub fn lists_for(ridden: Ride, wishes: [Wish], listed: [Text]) -> (Rows, Rows) {
  typed = ridden.phrase.words
  singles = single_repairs(typed, listed).map(found => row_for(found.words, wishes))

  // One change only makes two words of a single word by adding to it.
  built_on = singles.filter(row => typed.size == 1 and row.0.has(' '))
  offered = if built_on.is_empty() { singles } else { built_on }
  var to_get_home = if ridden.is_home() { [] } else { offered[..min(offered.size, 3)].list() }
  if not ridden.is_home() and singles.is_empty() {
    found = nearest_repair(typed, listed, most_changes: 3) else panic("too far")
    to_get_home.push(row_for(found.words, wishes))
  }

  to_beat = if ridden.is_home() { row_for(typed, wishes).1 } else { 0 }
  best = singles.filter(row => row.1 > to_beat and singles.all(other => other.1 <= row.1))
  (to_get_home, best[..min(best.size, 3)])
}

fn row_for(repaired: [Text], wishes: [Wish]) -> (Text, Int) {
  tried = ride_of(repaired.join(" "))
  (repaired.join(" "), wishes.count(wish => wish.is_met_by(tried)))
}

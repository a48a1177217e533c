// The rides and the words that the rules' tests share.
import ./ride { Ride }
import ./words

pub fn ride_of(text: Str) -> Ride { Ride.of(text) else panic("that phrase can't be built") }

// The listed word that a generated number stands for.
pub fn listed_word(pick: u16) -> Text { words.all[Int(pick) % words.all.size] }

// The listed words for the first few of these numbers, or for them all, with spaces between.
pub fn listed_text(picks: [u16], most_words: Size = Size.largest()) -> Text {
  picks[..min(picks.size, most_words)].map(listed_word).join(" ")
}

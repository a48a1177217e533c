// The player's saved answers. The only way to add one is from a ride that pleased its rider.
import json { Json }
import ./letters
import ./phrase
import ./request
import ./ride { Ride }
import ./riders

// Whether the track that some text spells gets a rider home, and does all that they ask.
pub spec fn pleases(text: Str, number: Size) -> Bool {
  request.grants_all(letters.levels_of(text), riders.rider_at(number).request.wishes)
}

// A phrase, and the number in the queue of a rider whom it pleases.
pub type Answer { pub readonly number: Size, pub readonly text: Text }
  claim pleases(@text, @number)

// Returns none unless the ride is what that rider asked for.
pub fn Answer.of(number: Size, ridden: Ride) -> Answer? {
  claim (result is not none)
    == request.grants_all(ridden.phrase.levels, riders.rider_at(number).request.wishes)
  claim if result is some(answer) {
    answer.number == number and answer.text == ridden.phrase.text()
  }

  if not riders.rider_at(number).request.is_met_by(ridden) { return none }
  Answer { number, text: ridden.phrase.text() }
}

// The phrase that last pleased each rider, by their number in the queue.
//
// The claims are about changes and not about the value. Otherwise each load would ride every answer
// again, and one bad answer would make them all unreadable.
pub type Progress { answers: Map<Int, Text> = Map() }
  // Whatever is added or replaced pleases the rider that it's saved for.
  claim every method {
    every number: Size {
      if @answers.get(number) is some(text) and (old @answers).get(number) != text {
        pleases(text, number)
      }
    }
  }
  // A rider who has been pleased stays pleased.
  claim every method {
    every number, _ in old @answers { @answers.has(number) }
  }

pub Progress is Json

pub fn Progress.new() -> Progress {
  claim result.pleased_count() == 0

  Progress {}
}

// Saved text always has this field. Without it, a Progress would be read as having no answers.
data Required is Json { answers: Map<Int, Text> }

// Returns none if the text is damaged.
pub fn Progress.from_saved(text: Str) -> Progress? {
  _ = try json.try_decode<Required>(text)
  json.try_decode<Progress>(text)
}

pub fn Progress.pleased_count(self) -> Size { @answers.size }

fn Progress.answer_for(self, number: Size) -> Text? { @answers.get(number) }

pub fn Progress.has_pleased(self, number: Size) -> Bool { @answer_for(number) is not none }

// An answer that was edited by hand may be of any length, so it's cut before anything can use it.
pub fn Progress.to_rebuild(self, number: Size) -> Text? {
  phrase.cut_to_fit(try @answer_for(number))
}

pub fn Progress.keep(edit self, answer: Answer) {
  claim @answer_for(answer.number) == answer.text
  claim every other: Size {
    other == answer.number or @answer_for(other) == (old self).answer_for(other)
  }

  @answers[answer.number] = answer.text
}

// The page's state for the riders: whose turn it is, and who has been pleased.
import json { Json }
import storage
import ./rules/ride { Ride }
import ./rules/riders

// The phrase that last pleased each rider, by their number in the queue.
data Progress { answers: Map<Int, Text> = Map() }
Progress is Json

live progress = storage.slot("alphabet-coaster", Progress {})

pub var number: Size = first_waiting(0)
pub var hints_given = 0

pub live rider = riders.rider_at(@number)
pub live pleased_count = @progress.value.answers.size

pub fn answer_for(position: Size) -> Text? { @progress.value.answers.get(position) }

// The first rider from a position onward who hasn't been pleased yet.
pub fn first_waiting(from: Size) -> Size {
  var position = from
  while answer_for(position) is not none { position += 1 }
  position
}

pub fn call(position: Size) {
  @number = position
  @hints_given = 0
}

pub fn give_hint() { @hints_given += 1 }

// Remembers a ride, if it's what the current rider asked for.
pub fn judge(ride: Ride) {
  if not @rider.request.is_met_by(ride) { return }
  position = copy @number
  answer = ride.phrase.text()
  @progress.change(it => it.answers[position] = copy answer)
}

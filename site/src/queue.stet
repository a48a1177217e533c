// The page's state for the riders: whose turn it is, and who has been pleased.
import storage
import widgets/toasts
import ./address
import ./rules/progress { Answer, Progress }
import ./rules/ride { Ride }
import ./rules/riders { Rider }
import ./tab_memory

live progress = storage.slot("alphabet-coaster", Progress(), from_text: Progress.from_saved)

pub var number: Size = tab_memory.kept.choice else first_waiting(0)
pub var hints_given = 0

// A friend who sent a dare goes ahead of the queue.
var friend: Rider? = address.daring_friend()

pub live rider = @friend else riders.rider_at(@number)
pub live saved_answer = if @friend is none { @progress.value.to_rebuild(@number) } else { none }
pub live pleased_count = @progress.value.pleased_count()

// This stays until it's dismissed, since the tab may have loaded out of sight.
task warn_of_lost_answers {
  if @progress.is_unreadable {
    toasts.show(
      "Your saved answers couldn't be read, so the queue starts again.",
      kind: :warning,
      duration: 0s,
    )
  }
}

task warn_of_damaged_dare {
  if address.has(:dare) and @friend is none {
    toasts.show("That dare's link is damaged, so here's the usual queue.", kind: :warning)
  }
}

pub fn is_turn_of(position: Size) -> Bool { @friend is none and @number == position }

pub fn has_pleased(position: Size) -> Bool { @progress.value.has_pleased(position) }

// The first rider from a position onward who hasn't been pleased yet.
pub fn first_waiting(from: Size) -> Size {
  var position = from
  while has_pleased(position) { position += 1 }
  position
}

// It's a choice even if it's already that rider's turn.
pub fn call(position: Size) {
  if not is_turn_of(position) { @hints_given = 0 }
  @number = position
  @friend = none
  tab_memory.keep_choice(position)
  address.forget(:dare)
}

pub fn give_hint() { @hints_given += 1 }

// Remembers a ride, if it's what the current rider asked for.
pub fn judge(ride: Ride) {
  if @friend is not none { return }
  answer = Answer.of(@number, ride) else return
  @progress.change(it => it.keep(answer))
}

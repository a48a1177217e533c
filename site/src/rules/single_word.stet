// To get a single word home, the mechanic keeps it and adds another. Nothing that's added gets
// "happy" home, and a stall is never left without a repair, so a word like that is still swapped.
import ./single_changes { SingleChange }
import ./steps

// Whether a repair obeys that rule, for a mechanic who has these words to add.
pub spec fn is_obeyed_by(repaired: [Text], typed: [Text], vocabulary: [Text]) -> Bool {
  if can_be_kept(typed, vocabulary) { repaired.size == 2 and repaired.has(typed[0]) }
}

pub spec fn can_be_kept(typed: [Text], vocabulary: [Text]) -> Bool {
  typed.size == 1 and any added in vocabulary {
    steps.gets_home([added] + typed) or steps.gets_home(typed + [added])
  }
}

// Of the changes that get a phrase home, these are the ones that the rule allows.
pub fn allowed(typed: [Text], take changes: List<SingleChange>) -> List<SingleChange> {
  if typed.size == 1 and changes.any(is_addition) { changes.filter(is_addition) } else { changes }
}

pub fn is_addition(change: SingleChange) -> Bool { change.step is :add(_) }

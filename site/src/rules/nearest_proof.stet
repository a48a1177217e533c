// Why no phrase that gets home is fewer changes away than the one that's found.
part of nearest

// Whether a draft with this headway is known that takes no more than so many changes.
spec fn Drafts.reach(self, reached: Headway, changes: Int) -> Bool {
  @nearest[slot_of(reached)] is some(draft) and draft.changes <= changes
}

spec fn Drafts.are_no_farther_than(self, before: Drafts) -> Bool {
  every slot in 0..headways {
    if before.nearest[slot] is some(was) {
      @nearest[slot] is some(now) and now.changes <= was.changes
    }
  }
}

// Extending a draft can't improve on an earlier slot, or on a draft that's as near in its own.
spec fn Drafts.are_unbeaten_up_to(self, before: Drafts, last: Int, changes: Int) -> Bool {
  every slot in 0..headways {
    if slot <= last and @nearest[slot] is some(now) {
      (before.nearest[slot] is some(was) and was.changes <= now.changes)
        or (slot == last and changes <= now.changes)
    }
  }
}

spec fn Drafts.have_tried(self, move: Move, from: Headway, changes: Int) -> Bool {
  if from.after(move.stretch) is some(reached) { @reach(reached, changes + move.step.changes()) }
}

// Whether every move has been tried on each of some other drafts, up to a slot.
spec fn Drafts.follow(self, others: Drafts, choices: [Move], end: Int) -> Bool {
  every slot in 0..headways {
    if slot < end and others.nearest[slot] is some(draft) {
      every move in choices { @have_tried(move, headway_in(slot), draft.changes) }
    }
  }
}

// If the car clears these words, a draft with the same headway is no more changes away.
spec fn Drafts.match_up_to(self, other: [Text]) -> Bool {
  if headway_over(levels_in(other)) is some(reached) {
    @reach(reached, steps.changes_between(@typed, other))
  }
}

spec fn Drafts.are_nearest(self, parts: [Part]) -> Bool {
  every other: List<Text> {
    if moves.is_made_of(other, parts) { @match_up_to(other) }
  }
}

// Whatever some words could be made in, they and one more step's can be made in its changes more.
proof fn one_more_step(
  before: Drafts,
  after: Drafts,
  choices: [Move],
  start: [Text],
  put: [Text],
  changes: Int,
) {
  require after.follow(before, choices, headways), moves.can_put(choices, put, changes)
  require before.match_up_to(start)
  claim if headway_over(levels_in(start + put)) is some(reached) {
    after.reach(reached, steps.changes_between(before.typed, start) + changes)
  }
}

proof fn first_drafts_are_nearest(drafts: Drafts, additions: [Move], parts: [Part]) {
  require drafts.typed.is_empty(), drafts.reach(headway.start, 0)
  require drafts.follow(drafts, additions, headways), moves.has_every_addition(additions, parts)
  claim drafts.are_nearest(parts)

  prove every other: List<Text> {
    if moves.is_made_of(other, parts) { drafts.match_up_to(other) }
  } by {
    first_drafts_match(drafts, additions, parts, other)
  }
}

proof fn first_drafts_match(drafts: Drafts, additions: [Move], parts: [Part], other: [Text]) {
  require drafts.typed.is_empty(), drafts.reach(headway.start, 0)
  require drafts.follow(drafts, additions, headways), moves.has_every_addition(additions, parts)
  require moves.is_made_of(other, parts)
  claim drafts.match_up_to(other)

  if other.size > 0 {
    (start, last) = (other[..other.size - 1], other[other.size - 1])
    first_drafts_match(drafts, additions, parts, start)
    one_more_step(drafts, drafts, additions, start, [last], 1)
  }
}

proof fn next_drafts_are_nearest(
  before: Drafts,
  after: Drafts,
  word: Text,
  choices: [Move],
  additions: [Move],
  parts: [Part],
) {
  require before.are_nearest(parts), after.typed == before.typed + [word]
  require after.follow(before, choices, headways), moves.has_every_move_for(choices, word, parts)
  require after.follow(after, additions, headways), moves.has_every_addition(additions, parts)
  claim after.are_nearest(parts)

  prove every other: List<Text> {
    if moves.is_made_of(other, parts) { after.match_up_to(other) }
  } by {
    next_drafts_match(before, after, word, choices, additions, parts, other)
  }
}

proof fn next_drafts_match(
  before: Drafts,
  after: Drafts,
  word: Text,
  choices: [Move],
  additions: [Move],
  parts: [Part],
  other: [Text],
) {
  require before.are_nearest(parts), after.typed == before.typed + [word]
  require after.follow(before, choices, headways), moves.has_every_move_for(choices, word, parts)
  require after.follow(after, additions, headways), moves.has_every_addition(additions, parts)
  require moves.is_made_of(other, parts)
  claim after.match_up_to(other)

  // The last step removes the player's word, or swaps or keeps it, or adds another.
  prove after.typed[..after.typed.size - 1] == before.typed

  one_more_step(before, after, choices, other, [], 1)
  if other.size > 0 {
    (start, last) = (other[..other.size - 1], other[other.size - 1])
    one_more_step(before, after, choices, start, [last], if last == word { 0 } else { 1 })
    next_drafts_match(before, after, word, choices, additions, parts, start)
    one_more_step(after, after, additions, start, [last], 1)
  }
}

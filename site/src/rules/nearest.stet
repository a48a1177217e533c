// The nearest repair, however many changes it takes.
//
// It goes through the player's words in order. Two drafts with the same headway can be finished in
// just the same ways, so only the nearer of them is kept. They have as many letters as each other,
// so nothing that's added later can change their alphabetical order.
import ./headway { Headway, headway_over }
import ./letters { levels_in }
import ./moves { Move, Part }
import ./phrase
import ./steps { Draft, old_words }

part nearest_proof

const releases = letters.top_level + 1
const headways = (phrase.most_letters + 1) * releases

// Headways are numbered by their size first, so a move never leads to an earlier one.
type Slot = Int where 0 <= it < headways

fn slot_of(reached: Headway) -> Slot { reached.size * releases + reached.release }

fn headway_in(slot: Slot) -> Headway { Headway { release: slot % releases, size: slot / releases } }

// Any move may open a ride, but after that only a few are worth trying.
type Menu { all: List<Move>, shortlist: List<Move> }
  claim every move in @shortlist { @all.has(move) }
  claim every move in @all {
    any other in @shortlist { can_stand_in(other, move) }
  }

// With the moves in order of length and then of need, each only has to be compared with one other.
fn Menu.new(take all: List<Move>) -> Menu {
  claim result.all == all

  var shortlist = List<Move>()
  for move in all {
    if shortlist.last() is some(last) and can_stand_in(last, move) and last.is_nearer_than(move) {
      continue
    }

    shortlist.push(move)
  }

  // Trying the nearest first saves making drafts that would soon be beaten.
  shortlist.reverse()
  Menu { all, shortlist }
}

// Whether one move is as long as another, and fits wherever it does, for no more changes.
fn can_stand_in(one: Move, other: Move) -> Bool {
  one.stretch.levels.size == other.stretch.levels.size
    and one.stretch.need <= other.stretch.need
    and one.step.changes() <= other.step.changes()
}

// Returns none if no phrase that's made of these parts gets home.
pub fn repair_of(words: [Text], parts: [Part]) -> Draft? {
  claim if result is some(draft) { draft.is_repair_of(words) }
  claim every other: List<Text> {
    if moves.is_made_of(other, parts) and steps.gets_home(other) {
      result is some(draft) and draft.changes <= steps.changes_between(words, other)
    }
  }

  sorted = parts.sorted_by(part => (part.stretch.levels.size, part.stretch.need))
  additions = Menu(moves.additions(sorted))
  var drafts = Drafts { typed: [] }
  drafts.nearest[slot_of(headway.start)] = Draft.of([])
  drafts.add_words(additions)
  proof first_drafts_are_nearest(drafts, additions.all, sorted)
  for at, word in words {
    invariant drafts.typed == words[..at] and drafts.are_nearest(sorted)

    spec before = drafts
    menu = Menu(moves.moves_for(word, sorted))
    drafts = drafts.past(word, menu)
    drafts.add_words(additions)
    proof next_drafts_are_nearest(before, drafts, word, menu.all, additions.all, sorted)
  }

  drafts.nearest_whole_ride()
}

// For each headway, the nearest draft that's known for the player's first few words.
type Drafts { typed: List<Text>, nearest: List<Draft?> = List.filled(headways, none) }
  claim @nearest.size == headways
  claim every slot in 0..headways {
    if @nearest[slot] is some(draft) {
      old_words(draft.steps) == @typed and headway_over(levels_in(draft.words)) == headway_in(slot)
    }
  }

// The drafts that keep, swap or remove the player's next word.
fn Drafts.past(self, word: Text, menu: Menu) -> Drafts {
  proved require every move in menu.all { old_words([move.step]) == [word] }
  claim result.typed == @typed + [word]
  claim result.follow(self, menu.all, headways)

  var after = Drafts { typed: copy @typed + [word] }
  for slot in 0..headways {
    invariant after.follow(self, menu.all, slot)

    if @nearest[slot] is some(draft) { after.extend(draft, headway_in(slot), menu) }
  }

  after
}

fn Drafts.add_words(edit self, additions: Menu) {
  proved require every move in additions.all { old_words([move.step]).is_empty() }
  claim @typed == old @typed and @are_no_farther_than(old self)
  claim @follow(self, additions.all, headways)

  for slot in 0..headways {
    if copy @nearest[slot] is some(draft) { @extend(draft, headway_in(slot), additions) }
  }
}

// Tries each move on a draft, and keeps those that beat what's known.
fn Drafts.extend(edit self, draft: Draft, reached: Headway, menu: Menu) {
  proved require headway_over(levels_in(draft.words)) == reached
  proved require every move in menu.all {
    old_words(draft.steps) + old_words([move.step]) == @typed
  }

  claim @typed == old @typed and @are_no_farther_than(old self)
  claim every move in menu.all { @have_tried(move, reached, draft.changes) }
  claim @are_unbeaten_up_to(old self, slot_of(reached), draft.changes)

  choices = if reached.size == 0 { menu.all[..] } else { menu.shortlist[..] }
  for at, move in choices {
    invariant every earlier in 0..at { @have_tried(choices[earlier], reached, draft.changes) }

    @try_move(draft, reached, move)
  }

  // A move that's off the shortlist leads to the same headway as the one that stands in for it.
  prove every move in menu.all { @have_tried(move, reached, draft.changes) }
}

fn Drafts.try_move(edit self, draft: Draft, reached: Headway, move: Move) {
  proved require headway_over(levels_in(draft.words)) == reached
  proved require old_words(draft.steps) + old_words([move.step]) == @typed
  claim @typed == old @typed and @are_no_farther_than(old self)
  claim @have_tried(move, reached, draft.changes)
  claim @are_unbeaten_up_to(old self, slot_of(reached), draft.changes)

  slot = slot_of(reached.after(move.stretch) else return)
  cost = (draft.changes + move.step.changes(), draft.edits + move.edits)
  if @nearest[slot] is some(rival) and (rival.changes, rival.edits) < cost { return }
  longer = draft.then(move.step)
  proof headway.follows_on(levels_in(draft.words), move.stretch)
  prove levels_in(longer.words) == levels_in(draft.words) + move.stretch.levels
  if beats(longer, @nearest[slot]) { @nearest[slot] = longer }
}

fn Drafts.nearest_whole_ride(self) -> Draft? {
  claim if result is some(draft) { draft.is_repair_of(@typed) }
  claim every slot in 0..headways {
    if headway_in(slot).is_whole_ride() and @nearest[slot] is some(other) {
      result is some(draft) and draft.changes <= other.changes
    }
  }

  var best: Draft? = none
  for slot in 0..headways {
    draft = @nearest[slot] else continue
    if headway_in(slot).is_whole_ride() and beats(draft, best) { best = draft }
  }

  best
}

fn beats(draft: Draft, known: read Draft?) -> Bool {
  rival = known else return true
  draft.is_nearer_than(rival)
}

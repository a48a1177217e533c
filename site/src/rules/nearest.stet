// The nearest repair, however many changes it takes.
//
// It goes through the player's words in order. Two drafts with the same headway can be finished in
// just the same ways, so only the nearer of them is kept. They have as many letters as each other,
// so nothing that's added later can change their alphabetical order.
import ./headway { Headway }
import ./letters
import ./moves { Move, Part }
import ./phrase
import ./steps { Draft }

const releases = letters.top_level + 1
const headways = (phrase.most_letters + 1) * releases

// Headways are numbered by their size first, so a move never leads to an earlier one.
type Slot = Int where 0 <= it < headways

fn slot_of(reached: Headway) -> Slot { reached.size * releases + reached.release }

fn headway_in(slot: Slot) -> Headway { Headway { release: slot % releases, size: slot / releases } }

// The nearest draft that's known for each headway.
type Drafts = List<Draft?> where it.size == headways

// Any move may open a ride, but after that only a few are worth trying.
type Menu { all: List<Move>, shortlist: List<Move> }

// With the moves in order of length and then of need, each only has to be compared with one other.
fn Menu.new(take all: List<Move>) -> Menu {
  var shortlist = List<Move>()
  for move in all {
    if shortlist.last() is some(last) and can_stand_in(last, move) and last.is_nearer_than(move) {
      continue
    }

    shortlist.push(move)
  }

  // Trying the nearest first saves making drafts that would soon be beaten.
  shortlist.reverse()
  Menu { all, shortlist }
}

// Whether one move is as long as another, and fits wherever it does, for no more changes.
fn can_stand_in(one: Move, other: Move) -> Bool {
  one.stretch.levels.size == other.stretch.levels.size
    and one.stretch.need <= other.stretch.need
    and one.step.changes() <= other.step.changes()
}

// Returns none if no phrase that's made of these parts gets home.
pub fn repair_of(words: [Text], parts: [Part]) -> Draft? {
  sorted = parts.sorted_by(part => (part.stretch.levels.size, part.stretch.need))
  additions = Menu(moves.additions(sorted))
  var drafts: Drafts = List.filled(headways, none)
  drafts[slot_of(headway.start)] = Draft.of([])
  add_words(edit drafts, additions)
  for word in words {
    drafts = past_word(drafts, Menu(moves.moves_for(word, sorted)))
    add_words(edit drafts, additions)
  }

  nearest_whole_ride(drafts)
}

fn past_word(before: Drafts, menu: Menu) -> Drafts {
  var after: Drafts = List.filled(headways, none)
  for slot in 0..headways {
    if before[slot] is some(draft) { extend(edit after, draft, headway_in(slot), menu) }
  }

  after
}

fn add_words(edit drafts: Drafts, additions: Menu) {
  for slot in 0..headways {
    if copy drafts[slot] is some(draft) { extend(edit drafts, draft, headway_in(slot), additions) }
  }
}

// Tries each move on a draft, and keeps those that beat what's known.
fn extend(edit drafts: Drafts, draft: Draft, reached: Headway, menu: Menu) {
  for move in if reached.size == 0 { menu.all[..] } else { menu.shortlist[..] } {
    slot = slot_of(reached.after(move.stretch) else continue)
    cost = (draft.changes + move.step.changes(), draft.edits + move.edits)
    if drafts[slot] is some(rival) and (rival.changes, rival.edits) < cost { continue }
    keep_nearer(edit drafts[slot], draft.then(move.step))
  }
}

fn nearest_whole_ride(drafts: Drafts) -> Draft? {
  var nearest: Draft? = none
  for slot in 0..headways {
    if headway_in(slot).is_whole_ride() and drafts[slot] is some(draft) {
      keep_nearer(edit nearest, draft)
    }
  }

  nearest
}

fn keep_nearer(edit known: Draft?, take draft: Draft) {
  if known is some(rival) and not draft.is_nearer_than(rival) { return }
  known = draft
}

// The repairs that take just one change. There are few enough to try them all.
import ./headway { Stretch }
import ./letters
import ./moves { Move, Part }
import ./request { Wish }
import ./steps { Draft, Step }

pub const most_rows = 3

// A step that takes the place of the words from `from` up to `to`, and the wishes that it grants.
pub data SingleChange { from: Size, to: Size, step: Step, edits: Int, granted: Size }

// Every change that gets the phrase home. Two of them may make the same phrase.
pub fn all_for(words: [Text], wishes: [Wish], parts: [Part]) -> List<SingleChange> {
  additions = moves.additions(parts)
  var found = List<SingleChange>()
  for at in 0..=words.size {
    found.append(those_between(words, at, at, additions, wishes))
    if words.get(at) is some(word) {
      found.append(those_between(words, at, at + 1, moves.moves_for(word, parts), wishes))
    }
  }

  found
}

fn those_between(
  words: [Text],
  from: Size,
  to: Size,
  choices: [Move],
  wishes: [Wish],
) -> List<SingleChange> {
  before = Stretch(letters.levels_of(words[..from].join(" ")))
  after = Stretch(letters.levels_of(words[to..].join(" ")))
  arrival = headway.start.after(before) else return []
  choices.filter_map(move => {
    end = try arrival.after(move.stretch)?.after(after)
    if not (move.step.is_change() and end.is_whole_ride()) { return none }
    levels = copy before.levels + move.stretch.levels + copy after.levels
    granted = wishes.count(wish => wish.would_be_met_on(levels))
    SingleChange { from, to, step: move.step, edits: move.edits, granted }
  })
}

fn SingleChange.made_to(self, words: [Text]) -> Draft {
  Draft.of(kept(words[..@from]) + [@step] + kept(words[@to..]))
}

fn kept(words: [Text]) -> List<Step> { words.map(word => Step.keep(word)) }

// The nearest few phrases that these changes make, in order.
pub fn nearest(words: [Text], changes: [SingleChange]) -> List<Draft> {
  var found = List<Draft>()
  for change in changes {
    if found.get(most_rows - 1) is some(last) and last.edits < change.edits { continue }
    draft = change.made_to(words)
    if found.any(other => other.words == draft.words) { continue }
    found.insert(found.count(other => other.is_nearer_than(draft)), draft)
    found.truncate(most_rows)
  }

  found
}

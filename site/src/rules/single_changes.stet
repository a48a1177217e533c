// The repairs that take just one change. There are few enough to try them all.
import ./headway { Stretch }
import ./letters { levels_in }
import ./moves { Move, Part }
import ./request { Wish }
import ./steps { Draft, Step }

pub const most_rows = 3

// A step that takes the place of the words from `from` up to `to`, and the wishes that it grants.
pub data SingleChange { from: Size, to: Size, step: Step, edits: Int, granted: Size }

pub spec fn SingleChange.repairs(self, words: [Text]) -> Bool {
  @from <= @to <= words.size
    and @step.is_change()
    and steps.old_words([@step]) == words[@from..@to]
    and steps.gets_home(@words_from(words))
}

pub spec fn SingleChange.is_judged_by(self, words: [Text], wishes: [Wish]) -> Bool {
  @repairs(words) and @granted == request.count_granted(levels_in(@words_from(words)), wishes)
}

pub spec fn SingleChange.words_from(self, words: [Text]) -> List<Text> {
  require @from <= @to <= words.size

  words[..@from] + steps.new_words([@step]) + words[@to..]
}

// Every change that gets the phrase home. Two of them may make the same phrase.
pub fn all_for(words: [Text], wishes: [Wish], parts: [Part]) -> List<SingleChange> {
  claim every change in result { change.is_judged_by(words, wishes) }
  claim every at in 0..=words.size {
    every part in parts {
      if steps.gets_home(words[..at] + [part.word] + words[at..]) {
        any change in result { change.step == :add(part.word) }
      }
    }
  }

  additions = moves.additions(parts)
  var found = List<SingleChange>()
  for at in 0..=words.size {
    found.append(those_between(words, at, at, additions, wishes))
    if words.get(at) is some(word) {
      found.append(those_between(words, at, at + 1, moves.moves_for(word, parts), wishes))
    }
  }

  found
}

fn those_between(
  words: [Text],
  from: Size,
  to: Size,
  choices: [Move],
  wishes: [Wish],
) -> List<SingleChange> {
  proved require from <= to <= words.size
  proved require every move in choices { steps.old_words([move.step]) == words[from..to] }
  claim every change in result { change.is_judged_by(words, wishes) }
  claim every move in choices {
    if move.step.is_change()
        and steps.gets_home(words[..from] + steps.new_words([move.step]) + words[to..]) {
      any change in result { change.step == move.step }
    }
  }

  before = Stretch(letters.levels_of(words[..from].join(" ")))
  after = Stretch(letters.levels_of(words[to..].join(" ")))
  arrival = headway.start.after(before) else return []
  choices.filter_map(move => {
    end = try arrival.after(move.stretch)?.after(after)
    if not (move.step.is_change() and end.is_whole_ride()) { return none }
    levels = copy before.levels + move.stretch.levels + copy after.levels
    proof headway.follows_on(before.levels, move.stretch)
    granted = wishes.count(wish => wish.would_be_met_on(levels))
    change = SingleChange { from, to, step: move.step, edits: move.edits, granted }
    prove granted == request.count_granted(levels, wishes)
    change
  })
}

fn SingleChange.made_to(self, words: [Text]) -> Draft {
  proved require @repairs(words)
  claim result.words == @words_from(words)
  claim result.is_repair_of(words) and result.changes == 1

  (before, after) = (kept(words[..@from]), kept(words[@to..]))
  prove steps.old_words(before + [@step] + after)
    == steps.old_words(before) + steps.old_words([@step]) + steps.old_words(after)
  prove words == words[..@from] + words[@from..@to] + words[@to..]
  Draft.of(before + [@step] + after)
}

fn kept(words: [Text]) -> List<Step> {
  claim steps.old_words(result) == words
  claim steps.new_words(result) == words
  claim result.count(step => step.is_change()) == 0

  words.map(word => Step.keep(word))
}

// The nearest few phrases that these changes make, in order.
pub fn nearest_few(words: [Text], changes: [SingleChange]) -> List<Draft> {
  proved require every change in changes { change.repairs(words) }
  claim result.is_empty() == changes.is_empty()
  claim every draft in result { draft.is_repair_of(words) and draft.changes == 1 }
  claim every draft in result {
    any change in changes { draft.words == change.words_from(words) }
  }

  claim every later in 0..result.size {
    every earlier in 0..later { result[earlier].words != result[later].words }
  }

  var found = List<Draft>()
  for change in changes {
    if found.get(most_rows - 1) is some(last) and last.edits < change.edits { continue }
    draft = change.made_to(words)
    if found.any(other => other.words == draft.words) { continue }
    found.insert(found.count(other => other.is_nearer_than(draft)), draft)
    found.truncate(most_rows)
  }

  found
}

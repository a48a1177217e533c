// Everything that the mechanic could do at one place in a phrase.
import ./headway { Stretch }
import ./letters { levels_in }
import ./steps { Step }

// A word that a repair may use.
pub type Part { pub readonly word: Text, pub readonly stretch: Frozen<Stretch> }
  claim @stretch.levels == levels_in([@word])

pub fn Part.new(word: Str) -> Part {
  claim result.word == word

  Part { word, stretch: Frozen.of(Stretch(letters.levels_of(word))) }
}

pub spec fn is_made_of(words: [Text], parts: [Part]) -> Bool {
  every word in words {
    any part in parts { part.word == word }
  }
}

// A step, with the track that it lays and its cost, which are worked out once.
pub type Move {
  pub readonly step: Step,
  pub readonly stretch: Frozen<Stretch>,
  pub readonly edits: Int,
}
  claim @stretch.levels == levels_in(steps.new_words([@step]))

pub fn Move.is_nearer_than(self, other: Move) -> Bool {
  if @edits != other.edits { return @edits < other.edits }
  (@step.new_word() else "") < (other.step.new_word() else "")
}

// Whether one of the moves puts in these words, for this many changes.
pub spec fn can_put(moves: [Move], words: [Text], changes: Int) -> Bool {
  any move in moves {
    steps.new_words([move.step]) == words and move.step.changes() == changes
  }
}

pub spec fn has_every_addition(moves: [Move], parts: [Part]) -> Bool {
  every part in parts { can_put(moves, [part.word], 1) }
}

pub spec fn has_every_move_for(moves: [Move], word: Text, parts: [Part]) -> Bool {
  can_put(moves, [], 1) and every part in parts {
    can_put(moves, [part.word], if part.word == word { 0 } else { 1 })
  }
}

pub fn additions(parts: [Part]) -> List<Move> {
  claim every move in result { steps.old_words([move.step]).is_empty() }
  claim has_every_addition(result, parts)

  parts.map(part => Move { step: :add(part.word), stretch: part.stretch, edits: part.word.size })
}

// The ways to keep a word, swap it or remove it.
pub fn moves_for(word: Text, parts: [Part]) -> List<Move> {
  claim every move in result { steps.old_words([move.step]) == [word] }
  claim has_every_move_for(result, word, parts)

  var moves = parts.map(part => {
    step: Step = if part.word == word { :keep(word) } else { :swap(word, part.word) }
    Move { step, stretch: part.stretch, edits: step.letter_edits() }
  })

  moves.push(Move { step: :remove(word), stretch: Frozen.of(Stretch([])), edits: word.size })
  moves
}

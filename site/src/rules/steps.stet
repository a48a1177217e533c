// The steps that turn one phrase into another, a word at a time, and how far they take it.
import ./letters { levels_in }
import ./run

pub type Step = keep(word: Text) | swap(from: Text, to: Text) | add(word: Text) | remove(word: Text)

pub fn Step.old_word(self) -> Text? {
  match self {
    :keep(word) | :swap(word, _) | :remove(word) => word
    :add(_) => none
  }
}

pub fn Step.new_word(self) -> Text? {
  match self {
    :keep(word) | :swap(_, word) | :add(word) => word
    :remove(_) => none
  }
}

pub fn Step.is_change(self) -> Bool { self is not :keep(_) }

pub fn Step.changes(self) -> Int {
  if @is_change() { 1 } else { 0 }
}

pub fn Step.letter_edits(self) -> Int {
  match self {
    :keep(_) => 0
    :swap(from, to) => edits_between(from, to)
    :add(word) | :remove(word) => word.size
  }
}

// The fewest letters put in, taken out or replaced to turn one word into another.
fn edits_between(from: Str, to: Str) -> Int {
  // Each cell has the edits from the letters that have been read to that many of the new word's.
  var row = List.filled_by(to.size + 1, size => Int(size))
  for letter in from.bytes {
    var diagonal = row[0]
    row[0] += 1
    for at, wanted in to.bytes {
      replaced = diagonal + if letter == wanted { 0 } else { 1 }
      diagonal = row[at + 1]
      row[at + 1] = min(replaced, min(row[at], diagonal) + 1)
    }
  }

  row[to.size]
}

pub spec fn old_words(steps: [Step]) -> List<Text> { steps.filter_map(step => step.old_word()) }

pub spec fn new_words(steps: [Step]) -> List<Text> { steps.filter_map(step => step.new_word()) }

// The fewest words that have to be swapped, added or removed to turn one phrase into another.
pub spec fn changes_between(from: [Text], to: [Text]) -> Int {
  claim result >= 0 and (result > 0 or from == to)

  if from.is_empty() or to.is_empty() { return from.size + to.size }
  (from_rest, to_rest) = (from[..from.size - 1], to[..to.size - 1])
  by_removing = changes_between(from_rest, to) + 1
  by_adding = changes_between(from, to_rest) + 1
  by_swapping = changes_between(from_rest, to_rest)
    + if from[from.size - 1] == to[to.size - 1] { 0 } else { 1 }
  min(by_swapping, min(by_removing, by_adding))
}

// A phrase, or the start of one, with the steps that made it from the player's.
pub type Draft {
  pub readonly steps: List<Step> = [],
  pub readonly words: List<Text> = [],
  pub readonly changes: Int = 0,
  pub readonly edits: Int = 0,
}
  claim @words == new_words(@steps)
  claim @changes == @steps.count(step => step.is_change())

// Whether it's made from these words by its steps, and has 2 to 32 letters that get the car home.
pub spec fn Draft.is_repair_of(self, typed: [Text]) -> Bool {
  old_words(@steps) == typed and gets_home(@words)
}

pub spec fn gets_home(words: [Text]) -> Bool {
  2 <= levels_in(words).size <= 32 and run.clears_every_letter(levels_in(words))
}

pub fn Draft.of(steps: [Step]) -> Draft {
  claim result.steps == steps

  Draft {
    steps,
    words: steps.filter_map(step => step.new_word()),
    changes: steps.count(step => step.is_change()),
    edits: steps.sum(step => step.letter_edits()),
  }
}

pub fn Draft.then(take self, step: Step) -> Draft {
  claim result.steps == @steps + [step]

  var longer = self
  longer.steps.push(step)
  if step.new_word() is some(word) { longer.words.push(word) }
  longer.changes += step.changes()
  longer.edits += step.letter_edits()
  longer
}

pub fn Draft.text(self) -> Text { @words.join(" ") }

pub fn Draft.is_nearer_than(self, other: Draft) -> Bool {
  (@changes, @edits, @words[..]) < (other.changes, other.edits, other.words[..])
}

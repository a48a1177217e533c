// Whether a car gets through a run of letters, told at a glance. The mechanic tries far too many
// phrases to ride them, or even to read each one's letters.
import ./letters { Level }
import ./phrase
import ./run

pub type LetterCount = Int where 0 <= it <= phrase.most_letters

// A car that has cleared this many letters. Before the first, its release is 0.
pub data Headway { release: Level, size: LetterCount }

pub const start = Headway { release: 0, size: 0 }

// This is none if the car stalls, or there are too many letters.
pub spec fn headway_over(levels: [Level]) -> Headway? {
  if levels.is_empty() { return start }
  if levels.size > 32 or not run.clears_every_letter(levels) { return none }
  Headway { release: levels[0], size: levels.size }
}

// Some letters in a row. A car that comes to them needs more than `need` quarter levels of reach.
pub type Stretch { pub readonly levels: List<Level>, pub readonly need: Int, as_opening: Headway? }
  claim every at, level in @levels { 4 * level + at <= @need }
  claim @levels.is_empty() or any at, level in @levels { 4 * level + at == @need }
  claim @as_opening == headway_over(@levels)

pub fn Stretch.new(take levels: List<Level>) -> Stretch {
  claim result.levels == levels

  var need = 0
  for at, level in levels {
    invariant (at == 0 and need == 0) or any i in 0..at { 4 * levels[i] + i == need }

    need = max(need, run.letters_a_level * level + at)
  }

  Stretch { as_opening: opening(levels), levels, need }
}

fn opening(levels: [Level]) -> Headway? {
  release = levels.first() else return start
  if run.stalls_in(levels) { return none }
  Headway { release, size: try LetterCount.of(levels.size) }
}

// Returns none if the car stalls in the stretch, or the phrase has no room for it.
pub fn Headway.after(self, stretch: Stretch) -> Headway? {
  if @size == 0 { return stretch.as_opening }
  if stretch.levels.is_empty() { return self }
  if @size + stretch.need >= run.letters_a_level * @release { return none }
  Headway { release: @release, size: try LetterCount.of(@size + stretch.levels.size) }
}

// A car that's taken through a phrase a stretch at a time ends up as it would all at once.
pub proof fn follows_on(before: [Level], stretch: Stretch) {
  claim headway_over(before + stretch.levels) == match headway_over(before) {
    some(headway) => headway.after(stretch)
    none => none
  }
}

pub fn Headway.is_whole_ride(self) -> Bool { @size >= phrase.fewest_letters }

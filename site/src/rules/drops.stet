// Drops, which are counted from the letters' whole-number heights and never from the curve.
import ./letters { Level }

// A drop of at least this many levels is a big one.
pub const big_drop = 10

// An unbroken run downhill, from the letter at one position to the letter at another. A climb ends
// a drop, and so does the level stretch between two letters that are the same.
pub data Drop { from: Size, to: Size, depth: Int }

pub fn Drop.is_big(self) -> Bool { @depth >= big_drop }

pub spec fn falls_after(levels: [Level], index: Int) -> Bool {
  0 <= index < levels.size - 1 and levels[index + 1] < levels[index]
}

pub spec fn is_whole_fall(levels: [Level], from: Int, to: Int) -> Bool {
  0 <= from < to < levels.size
    and (every index in from..to { falls_after(levels, index) })
    and not falls_after(levels, from - 1)
    and not falls_after(levels, to)
}

pub spec fn is_drop(levels: [Level], drop: Drop) -> Bool {
  is_whole_fall(levels, drop.from, drop.to) and drop.depth == levels[drop.from] - levels[drop.to]
}

// Whether the letter at a position is the foot of a drop that's at least this deep.
pub spec fn ends_drop(levels: [Level], foot: Int, depth: Int) -> Bool {
  any top in 0..foot {
    is_whole_fall(levels, top, foot) and levels[top] - levels[foot] >= depth
  }
}

// Each drop has one foot. The 10 is written out, so that a slip in `big_drop` is caught.
pub spec fn big_drop_count(levels: [Level]) -> Int {
  range_list(0, levels.size).count(foot => ends_drop(levels, foot, 10))
}

pub fn drops_in(levels: [Level]) -> List<Drop> {
  // Each is a whole drop, none is counted twice, and no fall is left out.
  claim every drop in result { is_drop(levels, drop) }
  claim every i in 1..result.size { result[i - 1].to < result[i].from }
  claim every index in 0..levels.size {
    if falls_after(levels, index) {
      any drop in result { drop.from <= index < drop.to }
    }
  }

  claim result.count(drop => drop.is_big()) == big_drop_count(levels)

  var found = List<Drop>(), top: Size = 0
  for index in 0..levels.size {
    invariant top <= index and not falls_after(levels, top - 1)
    invariant every earlier in top..index { falls_after(levels, earlier) }
    invariant every earlier in 0..top {
      if falls_after(levels, earlier) {
        any drop in found { drop.from <= earlier < drop.to }
      }
    }

    // Each drop is listed as the loop comes to its foot, which is how `big_drop_count` counts them.
    invariant found.count(drop => drop.is_big())
      == range_list(0, index).count(foot => ends_drop(levels, foot, 10))

    if index + 1 < levels.size and levels[index + 1] < levels[index] { continue }
    if top < index {
      found.push(Drop { from: top, to: index, depth: levels[top] - levels[index] })
    }

    top = index + 1
  }

  found
}

// The rider, the note under the phrase and the tags on the track all go by this.
pub fn big_drops_in(levels: [Level]) -> List<Drop> {
  claim result.size == big_drop_count(levels)
  claim every drop in result { is_drop(levels, drop) and drop.depth >= 10 }
  claim every later in 0..result.size {
    every earlier in 0..later { result[earlier].to < result[later].from }
  }

  drops_in(levels).filter(drop => drop.is_big())
}

pub fn count_big_drops(levels: [Level]) -> Size {
  claim result == big_drop_count(levels)

  big_drops_in(levels).size
}

// This is 0 if the track never falls.
pub fn deepest_drop(levels: [Level]) -> Int {
  claim result == 0 or any foot in 0..levels.size { ends_drop(levels, foot, result) }
  claim result >= 0 and every foot in 0..levels.size { not ends_drop(levels, foot, result + 1) }

  drops_in(levels).map(drop => drop.depth).max() else 0
}

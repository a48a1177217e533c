// Drops, which are counted from the letters' whole-number heights and never from the curve.
import ./letters { Level }

// A drop of at least this many levels is a big one.
pub const big_drop = 10

// An unbroken run downhill, from the letter at one position to the letter at another. A climb ends
// a drop, and so does the level stretch between two letters that are the same.
pub data Drop { from: Size, to: Size, depth: Int }

pub fn Drop.is_big(self) -> Bool { @depth >= big_drop }

pub spec fn falls_after(levels: [Level], index: Int) -> Bool {
  0 <= index < levels.size - 1 and levels[index + 1] < levels[index]
}

pub spec fn is_drop(levels: [Level], drop: Drop) -> Bool {
  drop.from < drop.to < levels.size
    and drop.depth == levels[drop.from] - levels[drop.to]
    and (every index in drop.from..drop.to { falls_after(levels, index) })
    and not falls_after(levels, drop.from - 1)
    and not falls_after(levels, drop.to)
}

pub fn drops_in(levels: [Level]) -> List<Drop> {
  // Each is a whole drop, none is counted twice, and no fall is left out.
  claim every drop in result { is_drop(levels, drop) }
  claim every i in 1..result.size { result[i - 1].to < result[i].from }
  claim every index in 0..levels.size {
    if falls_after(levels, index) {
      any drop in result { drop.from <= index < drop.to }
    }
  }

  var found = List<Drop>(), top: Size = 0
  for index in 0..levels.size {
    invariant top <= index and not falls_after(levels, top - 1)
    invariant every earlier in top..index { falls_after(levels, earlier) }
    invariant every earlier in 0..top {
      if falls_after(levels, earlier) {
        any drop in found { drop.from <= earlier < drop.to }
      }
    }

    if index + 1 < levels.size and levels[index + 1] < levels[index] { continue }
    if top < index {
      found.push(Drop { from: top, to: index, depth: levels[top] - levels[index] })
    }

    top = index + 1
  }

  found
}

pub fn count_big_drops(levels: [Level]) -> Size { drops_in(levels).count(drop => drop.is_big()) }

// This is 0 if the track never falls.
pub fn deepest_drop(levels: [Level]) -> Int {
  drops_in(levels).map(drop => drop.depth).max() else 0
}

// What there is to draw for some text. It needn't be a phrase that can be ridden, so that the track
// can grow as the player types.
import ./drops { Drop }
import ./letters
import ./phrase
import ./playback { blend }
import ./track { Track, first_point, span }
import ./words

// A letter on the track, and which word it's in.
pub data Sign { level: letters.Level, word: Size, is_buildable: Bool }

pub type Layout {
  pub readonly signs: List<Sign>,
  pub readonly big_drops: List<Drop>,
  // The height in levels of each point, from the track's first to its last.
  heights: List<F64>,
}
  claim @big_drops.size == drops.big_drop_count(levels_on(@signs))
  claim every drop in @big_drops { drops.is_drop(levels_on(@signs), drop) and drop.depth >= 10 }

pub spec fn levels_on(signs: [Sign]) -> List<letters.Level> { signs.map(sign => sign.level) }

pub fn Layout.new(text: Str) -> Layout {
  signs = signs_for(text)
  levels = signs.map(sign => sign.level)

  // With no letters there are just the two stations, on the ground.
  line = Track { levels: if levels.is_empty() { [0] } else { levels } }
  Layout {
    big_drops: drops.big_drops_in(levels),
    heights: List.filled_by(
      line.last_point() - first_point + 1,
      i => playback.levels(line.height(first_point + i)),
    ),
    signs,
  }
}

fn signs_for(text: Str) -> List<Sign> {
  var signs = List<Sign>()
  for word, spelling in phrase.words_in(text) {
    is_listed = words.is_listed(spelling)
    for level in letters.levels_of(spelling) {
      signs.push(Sign { level, word, is_buildable: is_listed and signs.size < phrase.most_letters })
    }
  }

  signs
}

// A place is a distance along the ground, in letters from the first.
pub fn place_of(point: Int) -> F64 { F64(point) / F64(span) }

pub fn Layout.last_letter(self) -> Int { max(@signs.size - 1, 0) }
pub fn Layout.last_point(self) -> Int { first_point + @heights.size - 1 }

// Beyond its ends, the track is taken to go on level.
pub fn Layout.height(self, point: Int) -> F64 {
  @heights[(point - first_point).clamp(0, @heights.size - 1)]
}

pub fn Layout.height_at(self, place: F64) -> F64 {
  exact = place * F64(span)
  point = exact.floor().to_int_clamped(first_point, @last_point())
  blend(@height(point), @height(point + 1), exact - exact.floor())
}

// Each big drop's depth, and the place for it, which is the middle of the drop's steepest stretch.
pub fn Layout.drop_tags(self) -> List<(Text, F64)> {
  claim result.size == @big_drops.size
  claim every i, drop in @big_drops { result[i].0 == "↓{drop.depth}" }

  @big_drops.map(drop => {
    var steepest = drop.from
    for index in drop.from..drop.to {
      if @fall_after(index) > @fall_after(steepest) { steepest = index }
    }

    ("↓{drop.depth}", F64(steepest) + 0.5)
  })
}

fn Layout.fall_after(self, index: Size) -> Int { @signs[index].level - @signs[index + 1].level }

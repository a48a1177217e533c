// What there is to draw for some text. It needn't be a phrase that can be ridden, so that the track
// can grow as the player types.
import ./drops { Drop }
import ./letters { heights_in }
import ./phrase
import ./ride { Ride }
import ./scale { blend, height_in_levels }
import ./track { Track, first_point, level_height, span }
import ./words

// A letter on the track, and which word it's in.
pub data Sign { level: letters.Level, word: Size, is_buildable: Bool }

pub type Layout {
  pub readonly signs: List<Sign>,
  pub readonly big_drops: List<Drop>,
  pub readonly track: Track,
  // The height in levels of each point, from the track's first to its last.
  heights: List<F64>,
}
  claim @signs.is_empty() or @track.levels == levels_on(@signs)
  claim @heights.size == @track.last_point() - first_point + 1
  claim every i, height in @heights { identical(height, in_levels(@track.height(first_point + i))) }
  claim @big_drops.size == drops.big_drop_count(levels_on(@signs))
  claim every drop in @big_drops { drops.is_drop(levels_on(@signs), drop) and drop.depth >= 10 }
  // No drop is tagged twice, in place of another.
  claim every later in 0..@big_drops.size {
    every earlier in 0..later { @big_drops[earlier].to < @big_drops[later].from }
  }

pub spec fn levels_on(signs: [Sign]) -> List<letters.Level> { signs.map(sign => sign.level) }

// The claims judge `height_in_levels` by this, so keep the two apart.
pub spec fn in_levels(height: Int) -> F64 { F64(height) / F64(level_height) }

pub fn Layout.new(text: Str) -> Layout {
  claim levels_on(result.signs) == heights_in(text)

  signs = signs_for(text)
  levels = signs.map(sign => sign.level)

  // With no letters there are just the two stations, on the ground.
  line = Track { levels: if levels.is_empty() { [0] } else { levels } }
  Layout {
    big_drops: drops.big_drops_in(levels),
    heights: List.filled_by(
      line.last_point() - first_point + 1,
      i => height_in_levels(line.height(first_point + i)),
    ),
    track: line,
    signs,
  }
}

// The picture of a ride is drawn afresh from its phrase, and has the track that was ridden.
pub proof fn picture_has_ridden_track(ridden: Ride) {
  claim if Layout(ridden.phrase.text()) returns shown { shown.track == ridden.run.track }
}

fn signs_for(text: Str) -> List<Sign> {
  claim levels_on(result) == heights_in(text)

  var signs = List<Sign>()
  typed = phrase.words_in(text)
  for word, spelling in typed {
    invariant levels_on(signs) == heights_in(typed[..word].join(" "))

    is_listed = words.is_listed(spelling)
    spec before = levels_on(signs)
    for at, level in letters.levels_of(spelling) {
      invariant levels_on(signs) == before + heights_in(spelling)[..at]

      signs.push(Sign { level, word, is_buildable: is_listed and signs.size < phrase.most_letters })
    }
  }

  signs
}

// A place is a distance along the ground, in letters from the first.
pub fn place_of(point: Int) -> F64 { F64(point) / F64(span) }

pub fn Layout.last_letter(self) -> Int { max(@signs.size - 1, 0) }
pub fn Layout.last_point(self) -> Int { first_point + @heights.size - 1 }

// Beyond its ends, the track is taken to go on level.
pub fn Layout.height(self, point: Int) -> F64 {
  claim identical(result, in_levels(@track.height(point)))

  @heights[(point - first_point).clamp(0, @heights.size - 1)]
}

pub fn Layout.height_at(self, place: F64) -> F64 {
  exact = place * F64(span)
  point = exact.floor().to_int_clamped(first_point, @last_point())
  blend(@height(point), @height(point + 1), exact - exact.floor())
}

// Each big drop's depth, and the place for it, which is the middle of the drop's steepest stretch.
pub fn Layout.drop_tags(self) -> List<(Text, F64)> {
  claim result.size == @big_drops.size
  claim every i, drop in @big_drops { result[i].0 == "↓{drop.depth}" }

  @big_drops.map(drop => {
    var steepest = drop.from
    for index in drop.from..drop.to {
      if @fall_after(index) > @fall_after(steepest) { steepest = index }
    }

    ("↓{drop.depth}", F64(steepest) + 0.5)
  })
}

fn Layout.fall_after(self, index: Size) -> Int { @signs[index].level - @signs[index + 1].level }

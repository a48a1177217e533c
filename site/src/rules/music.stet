// What a ride sounds like. Each letter is a note, so each phrase is a tune.
import ./letters { Level }
import ./playback { Playback }
import ./track { span }

const clanks_a_second = 7.0

pub type Cue = clank | letter(Level) | arrival | stall

// The sounds that are due after one time in a trip, up to and including another.
pub fn cues_between(trip: Playback, from: F64, to: F64) -> List<Cue> {
  var cues = List<Cue>()
  if to < playback.haul_seconds
      and (from * clanks_a_second).floor() < (to * clanks_a_second).floor() {
    cues.push(:clank)
  }

  for index, level in trip.ride.phrase.levels {
    point = index * span
    if point <= trip.farthest_point and from < trip.time_at(point) <= to {
      cues.push(:letter(level))
    }
  }

  if from < trip.verdict_time() <= to {
    cues.push(if trip.ride.is_home() { :arrival } else { :stall })
  }

  cues
}

// The alphabet climbs a major scale from the C below middle C. The result is in hertz.
pub fn pitch_of(level: Level) -> F64 {
  semitones = 12 * (level / 7) + [0, 2, 4, 5, 7, 9, 11][level % 7]
  130.81 * (F64(semitones) / 12.0).exp2()
}

// What her level strips say about a feature, if she wants it by itself. This goes by her circles,
// and not by her taste.
import ./average { Reading }
import ./face { Feature, Level, max_level }
import ./strip { Place, Strip, strip_size }

// The levels that no strip has ruled out, from the lowest to the highest.
pub fn of(strips: [Strip], feature: Feature) -> List<Level> {
  claim every level: Level { result.has(level) == is_open(strips, feature, level) }
  claim every later in 0..result.size {
    every earlier in 0..later { result[earlier] < result[later] }
  }

  face.all_levels.filter(level => not strips.any(judged => rules_out(judged, feature, level)))
}

pub spec fn is_open(strips: [Strip], feature: Feature, level: Int) -> Bool {
  every judged in strips { not is_ruled_out(judged, feature, level) }
}

// It's a level strip of the feature, and this level is nearer to a rejected face's than to the
// circled one's, or just as near to an earlier rejected one's.
pub spec fn is_ruled_out(judged: Strip, feature: Feature, level: Int) -> Bool {
  judged.request.question is :levels(tested, _) and tested == feature and any place: Place {
    to_circled = (judged.request.face(judged.circled).level(feature) - level).abs()
    to_other = (judged.request.face(place).level(feature) - level).abs()
    to_other < to_circled or (to_other == to_circled and place < judged.circled)
  }
}

// Whether she'd have circled another face, had she wanted the feature at this level.
fn rules_out(judged: Strip, feature: Feature, level: Level) -> Bool {
  claim result == is_ruled_out(judged, feature, level)

  :levels(tested, _) = judged.request.question else return false
  if tested != feature { return false }
  strip.places.min_by(place => (judged.request.face(place).level(feature) - level).abs())
    != judged.circled
}

// She circles the first face of a strip that ties. So a feature's level strips are trusted only
// once she has circled another face on one of them, and then they all are.
pub fn are_trusted(strips: [Strip], feature: Feature) -> Bool {
  claim result == not may_all_tie(strips, feature)

  strips.any(judged => {
    judged.request.question is :levels(tested, _) and tested == feature and judged.circled != 0
  })
}

// She has only ever circled the first face on the feature's level strips.
pub spec fn may_all_tie(strips: [Strip], feature: Feature) -> Bool {
  every judged in strips {
    if judged.request.question is :levels(tested, _) and tested == feature { judged.circled == 0 }
  }
}

// So the page can give the open levels by their two ends.
pub proof fn are_unbroken(
  strips: [Strip],
  feature: Feature,
  low: Level,
  level: Level,
  high: Level,
) {
  require low <= level <= high
  claim if is_open(strips, feature, low) and is_open(strips, feature, high) {
    is_open(strips, feature, level)
  }
}

// Four levels for the feature's next strip. They're spread over its open levels, or just those on
// the side that she leans to, and include them all once there are few enough.
pub fn suggest(open: [Level], reading: Reading?) -> [Level; strip_size] {
  lean = if reading is some(found) and found.confidence != :unclear {
    found.averages.difference()
  } else {
    0.0
  }

  likely = open.filter(level => F64(level) * lean > 0.0)
  if likely.size >= strip_size { return spread_over(likely) }
  if open.size >= strip_size { return spread_over(open) }

  // With none open there's nothing to narrow, so it starts over with the whole scale.
  lowest = open.first() else return spread_over(face.all_levels)

  // A strip needs four different levels, and fewer are open. They're one unbroken run, so four in a
  // row from the lowest cover them. Those start lower if they'd run off the top of the scale.
  spread_over(face.all_levels.filter(level => level >= min(lowest, max_level - 3))[..strip_size])
}

// The middle of each quarter.
fn spread_over(levels: [Level]) -> [Level; strip_size] {
  size = levels.size
  [levels[size / 8], levels[3 * size / 8], levels[5 * size / 8], levels[7 * size / 8]]
}

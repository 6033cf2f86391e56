// What her level strips say about a feature, if she wants it by itself. This goes by her circles,
// and not by her taste.
import ./face { Feature, Level, max_level }
import ./strip { Place, Strip }

// The levels that no strip has ruled out, from the lowest to the highest.
pub fn of(strips: [Strip], feature: Feature) -> List<Level> {
  claim every level: Level { result.has(level) == is_open(strips, feature, level) }
  claim every later in 0..result.size {
    every earlier in 0..later { result[earlier] < result[later] }
  }

  var open = List<Level>()
  for level in -max_level..=max_level {
    if not strips.any(judged => rules_out(judged, feature, level)) { open.push(level) }
  }

  open
}

// On no level strip of the feature is this level nearer to a rejected face's than to the circled
// one's, or just as near to an earlier rejected one's.
pub spec fn is_open(strips: [Strip], feature: Feature, level: Int) -> Bool {
  every judged in strips {
    if judged.request.question is :levels(tested, _) and tested == feature {
      every place: Place {
        to_circled = (judged.request.face(judged.circled).level(feature) - level).abs()
        to_other = (judged.request.face(place).level(feature) - level).abs()
        not (to_other < to_circled or (to_other == to_circled and place < judged.circled))
      }
    }
  }
}

// Whether she'd have circled another face, had she wanted the feature at this level.
fn rules_out(judged: Strip, feature: Feature, level: Level) -> Bool {
  :levels(tested, _) = judged.request.question else return false
  if tested != feature { return false }
  strip.places.min_by(place => (judged.request.face(place).level(feature) - level).abs())
    != judged.circled
}

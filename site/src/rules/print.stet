// The print is the best guess at her ideal that the judged sheets give.
import ./average { Averages }
import ./face { Face, Feature, Level, max_level }
import ./pairs { Finding }
import ./sheet { Sheet }

// The print starts from the rejected average, and goes this many times the difference toward the
// circled one. So at 1 it's just the circled average.
pub type Contrast = Int where 1 <= it <= 4

// An untested feature is at rest in `face`.
pub data Print { face: Face, untested: List<Feature>, pairs: List<Finding> }

pub fn develop(sheets: [Sheet], contrast: Contrast) -> Print {
  claim every feature: Feature {
    result.untested.has(feature) == every judged in sheets { not average.varies(judged, feature) }
  }

  var guess = Face {}
  for feature in Feature.all {
    if average.averages(sheets, feature) is some(found) {
      guess.set(feature, stretch(found, contrast))
    }
  }

  clear = clear_pairs(sheets)
  for found in clear { guess = found.pair.posed(guess, found.favorite) }

  untested = Feature.all.filter(feature => average.averages(sheets, feature) is none)
  Print { face: guess, untested, pairs: clear }
}

fn stretch(found: Averages, contrast: Contrast) -> Level {
  level = found.rejected.mean() + F64(contrast) * found.difference()
  level.round().to_int_clamped(-max_level, max_level)
}

// Where two clear pairs share a feature, only the stronger is printed.
fn clear_pairs(sheets: [Sheet]) -> List<Finding> {
  var clear = List<Finding>()
  for found in pairs.findings(sheets) {
    is_free =
      not clear.any(other => other.pair.has(found.pair.first) or other.pair.has(found.pair.second))
    if found.confidence == :clear and is_free { clear.push(found) }
  }

  clear
}

pub fn Print.is_paired(self, feature: Feature) -> Bool {
  @pairs.any(found => found.pair.has(feature))
}

// The print says nothing about an untested feature, so that keeps its pose.
pub fn Print.over(self, pose: Face) -> Face {
  var copied = @face
  for feature in @untested { copied.set(feature, pose.level(feature)) }
  copied
}

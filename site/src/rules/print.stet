// The print is the best guess at her ideal that the judged sheets and strips give.
import ./average { Averages }
import ./face { Face, Feature, Level, max_level }
import ./open_levels
import ./pairs { Finding }
import ./sheet { Sheet }
import ./strip { Strip }

// The print starts from the rejected average, and goes this many times the difference toward the
// circled one. So at 1 it's just the circled average.
pub type Contrast = Int where 1 <= it <= 4

// An untested feature is at rest in `face`.
pub data Print { face: Face, untested: List<Feature>, pairs: List<Finding> }

pub fn develop(sheets: [Sheet], strips: [Strip], contrast: Contrast) -> Print {
  claim every feature: Feature {
    result.untested.has(feature) == every judged in sheets { not average.varies(judged, feature) }
  }

  claim every feature in result.untested { result.face.level(feature) == 0 }
  claim every feature in result.untested { not result.is_paired(feature) }
  claim are_chosen_from(result.pairs, pairs.findings(sheets, strips))

  // No pair is spoiled by another, or by the averages.
  claim every found in result.pairs { shows(result.face, found) }

  // Strips that may all have tied never move a feature from where its averages put it.
  claim every feature: Feature {
    if not result.is_paired(feature) and average.averages(sheets, feature) is some(found) {
      if open_levels.may_all_tie(strips, feature) {
        result.face.level(feature) == stretch(found, contrast)
      } else {
        is_nearest_open(result.face.level(feature), stretch(found, contrast), strips, feature)
      }
    }
  }

  var guess = Face {}
  for feature in Feature.all {
    if average.averages(sheets, feature) is some(found) {
      guess.set(feature, corrected(stretch(found, contrast), strips, feature))
    }
  }

  clear = clear_pairs(sheets, strips)
  for found in clear { guess = found.pair.posed(guess, found.favorite) }

  untested = Feature.all.filter(feature => average.averages(sheets, feature) is none)
  Print { face: guess, untested, pairs: clear }
}

// The face has the pair in its favorite corner.
spec fn shows(shown: Face, found: Finding) -> Bool {
  shown.level(found.pair.first) == found.favorite.first
    and shown.level(found.pair.second) == found.favorite.second
}

// The level is the open one that's nearest to the averages' level. With none open, it's theirs.
spec fn is_nearest_open(level: Int, averaged: Int, strips: [Strip], feature: Feature) -> Bool {
  is_any_open = any open: Level { open_levels.is_open(strips, feature, open) }
  if not is_any_open { return level == averaged }
  open_levels.is_open(strips, feature, level) and every open: Level {
    if open_levels.is_open(strips, feature, open) {
      (level - averaged).abs() <= (open - averaged).abs()
    }
  }
}

spec fn overlap(a: Finding, b: Finding) -> Bool {
  a.pair.first == b.pair.first
    or a.pair.first == b.pair.second
    or a.pair.second == b.pair.first
    or a.pair.second == b.pair.second
}

// Only clear findings are chosen, and no two that share a feature. A clear one is left out only for
// another that's at least as strong.
spec fn are_chosen_from(chosen: [Finding], findings: [Finding]) -> Bool {
  are_clear = every found in chosen {
    found.confidence == :clear and any other in findings { identical(found, other) }
  }

  are_apart = every later in 0..chosen.size {
    every earlier in 0..later { not overlap(chosen[earlier], chosen[later]) }
  }

  miss_none = every found in findings {
    found.confidence != :clear
      or any other in chosen { overlap(other, found) and other.strength >= found.strength }
  }

  are_clear and are_apart and miss_none
}

fn stretch(found: Averages, contrast: Contrast) -> Level {
  level = found.rejected.mean() + F64(contrast) * found.difference()
  level.round().to_int_clamped(-max_level, max_level)
}

// The averages' level, moved to the nearest open one if the feature's strips are trusted.
fn corrected(averaged: Level, strips: [Strip], feature: Feature) -> Level {
  claim if open_levels.may_all_tie(strips, feature) {
    result == averaged
  } else {
    is_nearest_open(result, averaged, strips, feature)
  }

  if not open_levels.are_trusted(strips, feature) { return averaged }
  open_levels.of(strips, feature).min_by(open => (open - averaged).abs()) else averaged
}

// Where two clear pairs share a feature, only the stronger is printed.
fn clear_pairs(sheets: [Sheet], strips: [Strip]) -> List<Finding> {
  claim are_chosen_from(result, pairs.findings(sheets, strips))

  var clear = List<Finding>()
  findings = pairs.findings(sheets, strips)
  for at, found in findings {
    invariant are_chosen_from(clear, findings[..at])

    is_free =
      not clear.any(other => other.pair.has(found.pair.first) or other.pair.has(found.pair.second))
    if found.confidence == :clear and is_free { clear.push(found) }
  }

  clear
}

pub fn Print.is_paired(self, feature: Feature) -> Bool {
  claim result
    == any found in @pairs { found.pair.first == feature or found.pair.second == feature }

  @pairs.any(found => found.pair.has(feature))
}

// What the whole roll says of a feature. One that's `paired` is half of a printed pair.
pub type Standing = untested | tested | paired

pub fn Print.standing(self, feature: Feature) -> Standing {
  if @untested.has(feature) { :untested } else if @is_paired(feature) { :paired } else { :tested }
}

// The printed pairs that may be reversed, with the strongest first.
pub fn Print.unsettled(self) -> List<Finding> { @pairs.filter(found => found.may_be_reversed()) }

// The print says nothing about an untested feature, so that keeps its pose.
pub fn Print.over(self, pose: Face) -> Face {
  claim every feature: Feature {
    result.level(feature) == (if @untested.has(feature) { pose } else { @face }).level(feature)
  }

  var copied = @face
  for feature in @untested { copied.set(feature, pose.level(feature)) }
  copied
}

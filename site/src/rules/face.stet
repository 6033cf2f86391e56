// A face is a level for each of its nine features.
import json { Json }

pub const feature_count = 9
pub const max_level = 10

// Zero is the feature at rest.
pub type Level = Int where -max_level <= it <= max_level

pub const all_levels: List<Level> = List.filled_by(2 * max_level + 1, i => i - max_level)

pub table Feature | label: Str    | low: Str   | high: Str | low_look: Str      | high_look: Str {
  brow_height     | "Brow height" | "lower"    | "higher"  | "lowered brows"    | "raised brows"
  brow_slant      | "Brow slant"  | "sterner"  | "softer"  | "stern brows"      | "soft brows"
  eyes            | "Eyes"        | "sleepier" | "wider"   | "sleepy eyes"      | "wide eyes"
  gaze            | "Gaze"        | "left"     | "right"   | "a glance left"    | "a glance right"
  blush           | "Blush"       | "paler"    | "rosier"  | "pale cheeks"      | "rosy cheeks"
  smile           | "Smile"       | "sadder"   | "happier" | "a frown"          | "a smile"
  lips            | "Lips"        | "tighter"  | "looser"  | "tight lips"       | "an open mouth"
  smirk           | "Smirk"       | "left"     | "right"   | "a smirk left"     | "a smirk right"
  tilt            | "Head tilt"   | "left"     | "right"   | "a head tilt left" | "a head tilt right"
}

pub Feature is Json

// How the feature looks on this level's side of rest, as in "raised brows".
pub fn Feature.look(self, level: Int) -> Str {
  if level < 0 { @low_look } else { @high_look }
}

pub data Face { levels: [Level; feature_count] = [0; feature_count] }
pub Face is Json

pub fn Face.level(self, feature: Feature) -> Level { @levels[Int(feature)] }

pub fn Face.set(edit self, feature: Feature, level: Level) {
  claim every other: Feature {
    @level(other) == (if other == feature { level } else { (old self).level(other) })
  }

  @levels[Int(feature)] = level
}

// Takes back a change from `before` to `after`, and leaves every feature that it didn't move.
pub fn Face.undo(edit self, before: Face, after: Face) {
  claim every feature: Feature {
    was_moved = before.level(feature) != after.level(feature)
    @level(feature) == (if was_moved { before } else { old self }).level(feature)
  }

  for feature in Feature.all {
    if before.level(feature) != after.level(feature) { @set(feature, before.level(feature)) }
  }
}

// A face that's at rest, apart from the features that are listed.
pub fn posed(levels: [(Feature, Level)]) -> Face {
  var face = Face {}
  for (feature, level) in levels { face.set(feature, level) }
  face
}

pub fn nearest_level(level: Int) -> Level { level.clamp(-max_level, max_level) }

expect Feature.all.size == feature_count
expect posed([(:eyes, -4), (:tilt, 10)]).levels == [0, 0, -4, 0, 0, 0, 0, 0, 10]

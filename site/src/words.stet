// Numbers and findings, put into words.
import ./rules/face { Face, Feature }

pub fn signed(level: Int) -> Text {
  if level > 0 { "+{level}" } else if level < 0 { "−{-level}" } else { "0" }
}

// What a screen reader hears in place of a drawn face.
pub fn describe(shown: Face) -> Text {
  moved = Feature.all.filter(feature => shown.level(feature) != 0)
  if moved.is_empty() { return "a blank face" }
  moved.map(feature => "{feature.label} {signed(shown.level(feature))}").join(", ")
}

expect describe(face.posed([(:smile, 4), (:eyes, -2)])) == "Eyes −2, Smile +4"

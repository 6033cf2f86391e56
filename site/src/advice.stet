// The assistant's next tip. It goes only by what the player can see too.
import ./rules/average
import ./rules/face { Feature }
import ./rules/open_levels
import ./rules/pairs { Pair }
import ./rules/print { Print }
import ./rules/sheet { Setup, Sheet }
import ./rules/sitting { Mood }
import ./rules/strip { Strip }
import ./words

// A jiggle wider than this lets a feature that she cares about decide most of a sheet.
const loud_jiggle = 5

pub fn tip(sheets: [Sheet], strips: [Strip], printed: Print, setup: Setup, mood: Mood) -> Text {
  // Two tips say to hold something still. Neither covers a printed pair that may be reversed.
  claim every found in printed.pairs {
    if found.may_be_reversed() { not result.starts_with("To fine-tune") }
  }

  claim every feature: Feature {
    if printed.is_paired(feature) { not result.starts_with("{feature.label}: ") }
  }

  if sheets.is_empty() {
    return "Choose what to jiggle, and send her a sheet. Her choices pile up here."
  }

  has_strip = strips.size < sitting.strip_count
  if sheets.size == mood.film {
    if has_strip and pair_to_test(printed) is some(pair) { return suggest_corners(pair) }
    if has_strip and feature_to_test(sheets, strips, printed) is some(feature) {
      return "Send her a level strip of {feature.label}, to narrow down where she wants it. A strip uses no film."
    }

    boxed = trusted_boxes(strips, printed)
    limit = if boxed.is_empty() {
      ""
    } else {
      " Keep a nudge within the open levels, in the green boxes, for {words.listed(boxed)}."
    }

    doubts = printed.unsettled().map(found => " {words.both(found.pair)} may be reversed.").join("")
    return "That’s all the film. Pose like the print, nudge each feature toward its red bars, and take the portrait.{limit}{doubts}"
  }

  neglected = printed.untested.filter(feature => setup.jiggle(feature) == 0)
  if not neglected.is_empty() {
    return "Still untested: {words.names(neglected)}. She can only judge what you jiggle."
  }

  loud = Feature.all.first_where(feature => {
    setup.jiggle(feature) > loud_jiggle
      and not printed.is_paired(feature)
      and average.reading(sheets, feature)?.confidence == :clear
  })

  if loud is some(feature) {
    return "{feature.label}: she clearly cares, and it drowns out the rest. Pose it at its red bars, and turn its jiggle down."
  }

  if printed.pairs.size < mood.pairs {
    return "A pair is still hiding. Keep the unclear features swinging both ways, and watch Pairs."
  }

  if pair_to_test(printed) is some(pair) {
    if has_strip { return suggest_corners(pair) }
    return "{pair.first.label} and {pair.second.label} go together, but it may be the other way round. Pose both at 0, and keep them swinging both ways."
  }

  "To fine-tune, hold the pairs still in their best corner, and jiggle the rest around the print."
}

// The features whose green boxes the print goes by.
fn trusted_boxes(strips: [Strip], printed: Print) -> List<Feature> {
  Feature.all.filter(feature => {
    open_levels.strips_count(strips, feature)
      and not open_levels.of(strips, feature).is_empty()
      and not printed.is_paired(feature)
  })
}

fn suggest_corners(pair: Pair) -> Text {
  "Send her a corner strip of {words.both(pair)}. They go together, but it may be the other way round."
}

// The strongest printed pair that may be reversed.
pub fn pair_to_test(printed: Print) -> Pair? { printed.unsettled().first()?.pair }

// Of the features with a mark, outside the printed pairs, the one with the most open levels, if it
// has two at least. The stronger wins a tie.
pub fn feature_to_test(sheets: [Sheet], strips: [Strip], printed: Print) -> Feature? {
  candidates = Feature.all.filter_map(feature => {
    reading = try average.reading(sheets, feature)
    open = open_levels.of(strips, feature).size
    if reading.confidence == :unclear or printed.is_paired(feature) or open < 2 { return none }
    (feature, open, reading.strength)
  })

  candidates.max_by(((_, open, strength)) => (open, strength)).map(best => best.0)
}

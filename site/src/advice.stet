// The assistant's next tip. It goes only by what the player can see too.
import ./rules/average
import ./rules/face { Feature }
import ./rules/print { Print }
import ./rules/sheet { Setup, Sheet }
import ./rules/sitting { Mood }
import ./words

// A jiggle wider than this lets a feature that she cares about decide most of a sheet.
const loud_jiggle = 5

pub fn tip(sheets: [Sheet], printed: Print, setup: Setup, mood: Mood) -> Text {
  // Two tips say to hold something still. Neither covers a printed pair that may be reversed.
  claim every found in printed.pairs {
    if found.may_be_reversed() { not result.starts_with("To fine-tune") }
  }

  claim every feature: Feature {
    if printed.is_paired(feature) { not result.starts_with("{feature.label}: ") }
  }

  if sheets.is_empty() {
    return "Choose what to jiggle, and send her a sheet. Her choices pile up here."
  }

  if sheets.size == mood.film {
    return "That’s all the film. Pose like the print, nudge each feature toward its red bars, and take the portrait."
  }

  neglected = printed.untested.filter(feature => setup.jiggle(feature) == 0)
  if not neglected.is_empty() {
    return "Still untested: {words.names(neglected)}. She can only judge what you jiggle."
  }

  loud = Feature.all.first_where(feature => {
    setup.jiggle(feature) > loud_jiggle
      and not printed.is_paired(feature)
      and average.reading(sheets, feature)?.confidence == :clear
  })

  if loud is some(feature) {
    return "{feature.label}: she clearly cares, and it drowns out the rest. Pose it at its red bars, and turn its jiggle down."
  }

  if printed.pairs.size < mood.pairs {
    return "A pair is still hiding. Keep the unclear features swinging both ways, and watch Pairs."
  }

  if printed.unsettled().first() is some(found) {
    return "{found.pair.first.label} and {found.pair.second.label} go together, but it may be the other way round. Pose both at 0, and keep them swinging both ways."
  }

  "To fine-tune, hold the pairs still in their best corner, and jiggle the rest around the print."
}

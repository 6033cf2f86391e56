// Which tip the assistant gives, and which strip comes next. Both go only by what the player can
// see too. words.stet has each tip's wording.
import ./rules/average
import ./rules/face { Feature }
import ./rules/open_levels
import ./rules/pairs { Pair }
import ./rules/print { Print }
import ./rules/sheet { Setup, Sheet }
import ./rules/sitting { Mood }
import ./rules/strip { Question, Strip }

// A jiggle wider than this lets a feature that she cares about decide most of a sheet.
const loud_jiggle = 5

// `take_portrait` has the features whose green boxes to keep within, and the pairs to warn of.
pub type Tip =
  | first_sheet
  | untested(List<Feature>)
  | turn_down(Feature)
  | pair_hiding
  | send_strip(Question)
  | keep_swinging(Pair)
  | fine_tune
  | take_portrait(boxed: List<Feature>, unsettled: List<Pair>)

pub fn tip(sheets: [Sheet], strips: [Strip], printed: Print, setup: Setup, mood: Mood) -> Tip {
  // Two tips say to hold something still. Neither covers a printed pair that may be reversed.
  claim every found in printed.pairs {
    if found.may_be_reversed() { result != :fine_tune }
  }

  claim every feature: Feature {
    if printed.is_paired(feature) { result != :turn_down(feature) }
  }

  if sheets.is_empty() { return :first_sheet }

  has_strip = strips.size < sitting.strip_count
  if sheets.size == mood.film {
    if has_strip and next_strip(sheets, strips, printed) is some(due) { return :send_strip(due) }
    unsettled = printed.unsettled().map(found => found.pair)
    return :take_portrait(trusted_boxes(strips, printed), unsettled)
  }

  neglected = printed.untested.filter(feature => setup.jiggle(feature) == 0)
  if not neglected.is_empty() { return :untested(neglected) }
  if loud_feature(sheets, printed, setup) is some(feature) { return :turn_down(feature) }
  if printed.pairs.size < mood.pairs { return :pair_hiding }
  pair = pair_to_test(printed) else return :fine_tune
  if has_strip { :send_strip(:corners(pair)) } else { :keep_swinging(pair) }
}

// The first feature that she clearly wants by itself, and that's still jiggling widely.
fn loud_feature(sheets: [Sheet], printed: Print, setup: Setup) -> Feature? {
  Feature.all.first_where(feature => {
    setup.jiggle(feature) > loud_jiggle
      and not printed.is_paired(feature)
      and average.reading(sheets, feature)?.confidence == :clear
  })
}

// The features whose green boxes the print goes by.
fn trusted_boxes(strips: [Strip], printed: Print) -> List<Feature> {
  Feature.all.filter(feature => {
    open_levels.are_trusted(strips, feature)
      and not open_levels.of(strips, feature).is_empty()
      and not printed.is_paired(feature)
  })
}

// The strip that's most worth sending. The tip names it, and the bench has it ready.
pub fn next_strip(sheets: [Sheet], strips: [Strip], printed: Print) -> Question? {
  if pair_to_test(printed) is some(pair) { return :corners(pair) }
  level_strip(sheets, strips, try feature_to_test(sheets, strips, printed))
}

// A strip of the feature, at the suggested levels.
pub fn level_strip(sheets: [Sheet], strips: [Strip], feature: Feature) -> Question {
  open = open_levels.of(strips, feature)
  :levels(feature, open_levels.suggest(open, average.reading(sheets, feature)))
}

// The strongest printed pair that may be reversed.
pub fn pair_to_test(printed: Print) -> Pair? { printed.unsettled().first()?.pair }

// Of the features with a mark, outside the printed pairs, the one with the most open levels, if it
// has two at least. The stronger wins a tie.
pub fn feature_to_test(sheets: [Sheet], strips: [Strip], printed: Print) -> Feature? {
  candidates = Feature.all.filter_map(feature => {
    reading = try average.reading(sheets, feature)
    open = open_levels.of(strips, feature).size
    if reading.confidence == :unclear or printed.is_paired(feature) or open < 2 { return none }
    (feature, open, reading.strength)
  })

  candidates.max_by(((_, open, strength)) => (open, strength)).map(best => best.0)
}

// Numbers and findings, put into words.
import ./advice { Tip }
import ./rules/average { Reading }
import ./rules/face { Face, Feature, Level }
import ./rules/pairs { Finding, Pair }
import ./rules/print { Standing }
import ./rules/sitting { Mood }
import ./rules/strip { Refusal }
import ./rules/taste { Wish }

pub fn signed(level: Int) -> Text {
  if level > 0 { "+{level}" } else if level < 0 { "−{-level}" } else { "0" }
}

// To one decimal place.
pub fn signed_tenths(value: F64) -> Text {
  digits = value.abs().to_fixed(1)
  if digits == "0.0" { digits } else if value < 0.0 { "−{digits}" } else { "+{digits}" }
}

// Which way she leans on a feature, and the difference between the two averages. `found` may go by
// just one sheet, but `standing` goes by the whole roll.
pub fn lean(feature: Feature, found: Reading?, standing: Standing) -> Text {
  if standing == :untested { return "untested" }
  is_paired = standing == :paired
  reading = found else return if is_paired { "in a pair!" } else { "not tried here" }
  difference = reading.averages.difference()
  direction = if difference < 0.0 { feature.low } else { feature.high }
  if is_paired { return "in a pair! {signed_tenths(difference)}" }
  match reading.confidence {
    :clear => "{direction}! {signed_tenths(difference)}"
    :hunch => "{direction}? {signed_tenths(difference)}"
    :unclear => "unclear {signed_tenths(difference)}"
  }
}

// Open levels are always one unbroken run, so its ends say it all.
pub fn open_levels(feature: Feature, open: [Level]) -> Text {
  (some(low), some(high)) =
    (open.first(), open.last()) else return "She doesn’t want {feature.label} by itself."
  run = if low == high { "at {signed(low)}" } else { "from {signed(low)} to {signed(high)}" }
  "If she wants {feature.label} by itself, it’s {run}."
}

pub fn pairing(pair: Pair, found: Finding?) -> Text {
  finding = found else return untested_pair(pair)
  favorite = pair.describe(finding.favorite)
  doubt = if finding.may_be_reversed() { " It may be the other way round." } else { "" }
  choice =
    finding.chosen.map(corner => " On a test strip she chose {pair.describe(corner)}.") else ""
  match finding.confidence {
    // The favorite is then the strip's corner, which needn't be the one that's circled most.
    :clear if finding.chosen is not none => "These go together!{choice}"
    :clear => "These go together! She circles {favorite} most often.{doubt}"
    :hunch => "A hunch, which may be chance: she circles {favorite} most often.{choice}"
    :unclear => "There’s no sign yet that {both(pair)} go together.{choice}"
  }
}

fn untested_pair(pair: Pair) -> Text {
  "{both(pair)} are untested as a pair. Jiggle each to both sides of 0 on the same sheet."
}

pub fn tip(given: Tip) -> Text {
  match given {
    :first_sheet => "Choose what to jiggle, and send her a sheet. Her choices pile up here."
    :untested(features) => "Still untested: {names(features)}. She can only judge what you jiggle."
    :turn_down(feature) => "{feature.label}: she clearly cares, and it drowns out the rest. Pose it at its red bars, and turn its jiggle down."
    :pair_hiding =>
      "A pair is still hiding. Keep the unclear features swinging both ways, and watch Pairs."
    :send_strip(:corners(pair)) => "Send her a corner strip of {both(pair)}. They go together, but it may be the other way round."
    :send_strip(:levels(feature, _)) => "Send her a level strip of {feature.label}, to narrow down where she wants it. A strip uses no film."
    :keep_swinging(pair) => "{both(pair)} go together, but it may be the other way round. Pose both at 0, and keep them swinging both ways."
    :fine_tune => "To fine-tune, hold the pairs still in their best corner, and jiggle the rest around the print."
    :take_portrait(boxed, unsettled) => portrait_tip(boxed, unsettled)
  }
}

fn portrait_tip(boxed: [Feature], unsettled: [Pair]) -> Text {
  var text = "That’s all the film. Pose like the print, nudge each feature toward its red bars, and take the portrait."
  if not boxed.is_empty() {
    text.add(" Keep a nudge within the open levels, in the green boxes, for {listed(boxed)}.")
  }

  for pair in unsettled { text.add(" {both(pair)} may be reversed.") }
  text
}

pub fn refusal(reason: Refusal) -> Text {
  match reason {
    :untested_feature(feature) => "{feature.label} is untested. Jiggle it on a sheet first."
    :untested_pair(pair) => untested_pair(pair)
    :repeated(level) => "{signed(level)} is repeated. Choose four different levels."
  }
}

pub fn strips_left(left: Int) -> Text {
  if left == 0 { "No strips left" } else { "{left.with_noun("strip", "strips")} left" }
}

pub fn both(pair: Pair) -> Text { "{pair.first.label} and {pair.second.label}" }

pub fn names(features: [Feature]) -> Text { features.map(feature => copy feature.label).join(", ") }

// The names with "and" before the last, as in "Eyes, Gaze and Smile".
fn listed(features: [Feature]) -> Text {
  if features.size < 2 { return names(features) }
  last = features.size - 1
  "{names(features[..last])} and {features[last].label}"
}

// One level needs no name, but a pair's two have to be told apart.
pub fn levels(shown: Face, features: [Feature]) -> Text {
  if features is [only] { return signed(shown.level(only)) }
  features.map(feature => named_level(shown, feature)).join(" and ")
}

pub fn named_level(shown: Face, feature: Feature) -> Text {
  "{feature.label} {signed(shown.level(feature))}"
}

pub fn wish(wanted: Wish, ideal: Face) -> Text {
  wanted.liking.features()
    .map(feature => copy feature.look(ideal.level(feature)))
    .join(", but only with ")
}

pub fn terms(mood: Mood) -> Text {
  "{mood.singles} features and {mood.pairs.with_noun("pair", "pairs")} to find, in {mood.film} sheets"
}

// What a screen reader hears in place of a drawn face.
pub fn describe(shown: Face) -> Text {
  moved = Feature.all.filter(feature => shown.level(feature) != 0)
  if moved.is_empty() { return "a blank face" }
  moved.map(feature => named_level(shown, feature)).join(", ")
}

expect describe(face.posed([(:smile, 4), (:eyes, -2)])) == "Eyes −2, Smile +4"
expect [-0.04, 0.0, 1.26, -3.0].map(signed_tenths) == ["0.0", "0.0", "+1.3", "−3.0"]

import ./rules/face { Face, Level, posed }
import ./rules/helpers { after_wide_sheets, smile_strip, taste_in, wide_setup }
import ./rules/sitting { Sitting }
import ./rules/strip { Request }
import ./words

// The slow models below give the words that a player reads, so they check the wording too.
fn worded_tip(sheets: [Sheet], strips: [Strip], printed: Print, setup: Setup, mood: Mood) -> Text {
  words.tip(tip(sheets, strips, printed, setup, mood))
}

// In sitting 42 she likes raised brows only with a smirk to the right.
test "the tip doesn't take half of a printed pair for a feature that she likes alone" {
  var played = Sitting(42, :patient), setup = Setup {}
  setup.jiggles[Int(Feature.brow_height)] = 10
  setup.jiggles[Int(Feature.smirk)] = 10
  for _ in 0..3 { played.send(setup) }

  // With the brows held up, the smirk shows clearly in its own average too.
  setup.pose = posed([(:brow_height, 6)])
  setup.jiggles[Int(Feature.brow_height)] = 0
  for _ in 0..3 { played.send(setup) }
  printed = print.develop(played.sheets, [], 2)
  expect printed.is_paired(:smirk) and average.reading(played.sheets, :smirk)?.confidence == :clear

  expect worded_tip(played.sheets, [], printed, wide_setup, :patient).starts_with("To fine-tune")
}

// The tip that's due for the print's pairs, once no other tip is.
fn tip_for_pairs(printed: Print, has_strip: Bool) -> Text {
  unsettled = printed.pairs.filter(found => found.may_be_reversed())
  strongest = unsettled.max_by(found => found.strength)?.pair
    else return "To fine-tune, hold the pairs still in their best corner, and jiggle the rest around the print."
  names = "{strongest.first.label} and {strongest.second.label}"
  if has_strip {
    "Send her a corner strip of {names}. They go together, but it may be the other way round."
  } else {
    "{names} go together, but it may be the other way round. Pose both at 0, and keep them swinging both ways."
  }
}

fn last_tip(printed: Print, strips: [Strip]) -> Text {
  var text = "That’s all the film. Pose like the print, nudge each feature toward its red bars, and take the portrait."
  boxed = Feature.all.filter(feature => {
    circles = strips.filter_map(judged => match judged.request.question {
      :levels(tested, _) if tested == feature => some(Int(judged.circled))
      else => none
    })

    circles.sum() > 0 and open_levels.of(strips, feature) != [] and not printed.is_paired(feature)
  })

  for i, feature in boxed {
    if i == 0 {
      text.add(" Keep a nudge within the open levels, in the green boxes, for ")
    }

    text.add(feature.label)
    text.add(if i == boxed.size - 1 { "." } else if i == boxed.size - 2 { " and " } else { ", " })
  }

  for found in printed.pairs {
    if found.may_be_reversed() {
      text.add(" {found.pair.first.label} and {found.pair.second.label} may be reversed.")
    }
  }

  text
}

test "fine-tuning waits for every printed pair to settle, and the other tips come first" {
  (number, mood) = (each(1..=40), each(Mood.all))
  strips = [smile_strip(4, [3, 5, 7, 9])].repeat(each(5, 6))
  var played = Sitting(number, mood)
  while played.can_send() {
    played.send(wide_setup)
    printed = print.develop(played.sheets, strips, 2)
    given = worded_tip(played.sheets, strips, printed, Setup {}, mood)
    if not played.can_send() {
      // The next test has the strip that's named when one is left.
      if strips.size == 6 { expect given == last_tip(printed, strips) }
    } else if printed.pairs.size < mood.pairs {
      expect given.starts_with("A pair is still hiding.")
    } else {
      expect given == tip_for_pairs(printed, strips.size < 6)
    }
  }
}

// The strip that README.md says the tip names, worked out slowly, with the levels that the page
// suggests.
fn strip_due(played: Sitting, printed: Print) -> Question? {
  unsettled = printed.pairs.filter(found => found.may_be_reversed())
  if unsettled.max_by(found => found.strength) is some(found) { return :corners(found.pair) }
  for wanted in reverse 2..=21 {
    var due: Question? = none, strongest = 0.0
    for feature in Feature.all {
      (reading, open) =
        (average.reading(played.sheets, feature), open_levels.of(played.strips, feature))
      strength = reading?.strength else 0.0
      if open.size == wanted
          and strength >= 2.0
          and strength > strongest
          and not printed.is_paired(feature) {
        due = :levels(feature, open_levels.suggest(open, reading))
        strongest = strength
      }
    }

    if due is not none { return due }
  }

  none
}

test "once the film is gone, the tip names each strip in turn, and none that would be refused" {
  (number, mood) = (each(1..=40), each(Mood.all))
  var played = after_wide_sheets(number, mood, mood.film)
  loop {
    printed = print.develop(played.sheets, played.strips, 2)
    given = worded_tip(played.sheets, played.strips, printed, Setup {}, mood)
    due = (if played.can_send_strip() { strip_due(played, printed) } else { none }) else {
      expect given == last_tip(printed, played.strips)
      return
    }

    expect next_strip(played.sheets, played.strips, printed) == due
    expect due.refusal(played.sheets) is none
    expect given.starts_with(match due {
      :corners(pair) => "Send her a corner strip of {pair.first.label} and {pair.second.label}."
      :levels(feature, _) => "Send her a level strip of {feature.label},"
    })

    played.send_strip(Request { question: due, pose: Face {} })
  }
}

// Each strip is of a feature that she has a wish about, alone or in a pair, or of the head tilt.
test "after any six level strips, the last tip names just the boxes that can be trusted" (
  number: sitting.Number,
  mood: Mood,
  asked: [(u8, [Level; 4], Face); 6],
) {
  features = taste_in(number, mood).wishes.flat_map(wish => wish.liking.features()) + [Feature.tilt]
  var played = after_wide_sheets(number, mood, mood.film)
  for (rank, levels, pose) in asked {
    played.send_strip(Request { question: :levels(features[rank % features.size], levels), pose })
  }

  printed = print.develop(played.sheets, played.strips, 2)
  expect worded_tip(played.sheets, played.strips, printed, Setup {}, mood)
    == last_tip(printed, played.strips)
}

// The print's mark for a player who jiggles everything for a whole roll, and may then send each
// strip that the tip names.
fn mark_of_print(number: sitting.Number, mood: Mood, uses_strips: Bool) -> Int {
  var played = after_wide_sheets(number, mood, mood.film)
  while uses_strips and played.can_send_strip() {
    question = strip_due(played, print.develop(played.sheets, played.strips, 2)) else break
    played.send_strip(Request { question, pose: Face {} })
  }

  taste_in(number, mood).grade(print.develop(played.sheets, played.strips, 2).face)
}

// The mean of the first 300 sittings' marks, and how many are perfect.
fn marks(mood: Mood, uses_strips: Bool) -> (Int, Int) {
  all = List.filled_by(300, i => mark_of_print(i + 1, mood, uses_strips))
  (all.sum() / 300, all.count(mark => mark == 100))
}

// The README gives these figures.
test "following the tip's strips improves the print, and can earn 100" {
  set_time_limit(120s)
  expect Mood.all.flat_map(mood => [marks(mood, false), marks(mood, true)])
    == [(76, 0), (96, 255), (73, 0), (89, 99), (61, 0), (69, 1)]
}

// The stronger pair has 16 of 28 against 4 of 18, and the weaker 13 of 29 against 10 of 31.
test "the tip passes over a stronger pair that's settled" {
  played = after_wide_sheets(379, :patient, 5)
  printed = print.develop(played.sheets, [], 2)
  expect printed.pairs.map(found => found.pair.first) == [:brow_slant, :brow_height]
  expect worded_tip(played.sheets, [], printed, Setup {}, :patient)
    .starts_with("Send her a corner strip of Brow height and Head tilt.")
}

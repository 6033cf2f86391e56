import ./rules/average { Averages, Confidence, Tally }

// A reading in which the circled faces are this many tenths of a level above the rest.
fn reading_of(tenths: Int, confidence: Confidence) -> Reading {
  averages = Averages {
    circled: Tally { count: 10, total: 20 + tenths },
    rejected: Tally { count: 30, total: 60 },
  }

  Reading { averages, confidence, strength: 9.9 }
}

test lean {
  :eyes, none, :untested                   => "untested"
  :eyes, none, :tested                     => "not tried here"
  :eyes, none, :paired                     => "in a pair!"
  :eyes, reading_of(-4, :unclear), :tested => "unclear −0.4"
  :eyes, reading_of(-4, :hunch), :tested   => "sleepier? −0.4"
  :eyes, reading_of(4, :hunch), :tested    => "wider? +0.4"
  :eyes, reading_of(-4, :clear), :tested   => "sleepier! −0.4"
  :eyes, reading_of(52, :clear), :tested   => "wider! +5.2"
  :eyes, reading_of(-12, :clear), :paired  => "in a pair! −1.2"
}

const gaze_and_lips = Pair { first: :gaze, second: :lips }

fn pairing_after_strip(confidence: Confidence, favorite: pairs.Corner) -> Text {
  pair = gaze_and_lips
  shares = [average.Share { shown: 9, circled: 2 }; 4]
  pairing(pair, Finding { pair, shares, favorite, strength: 9.9, confidence, chosen: :low_high })
}

test "Pairs says what she chose on a strip, whether or not the pair is clear" {
  choice = "On a test strip she chose a glance left with an open mouth."
  expect pairing_after_strip(:clear, :low_high) == "These go together! {choice}"
  expect pairing_after_strip(:hunch, :high_low)
    == "A hunch, which may be chance: she circles a glance right with tight lips most often. {choice}"
  expect pairing_after_strip(:unclear, :high_low)
    == "There’s no sign yet that Gaze and Lips go together. {choice}"
}

test open_levels {
  :smirk, [-7, -6] => "If she wants Smirk by itself, it’s from −7 to −6."
  :smile, [4]      => "If she wants Smile by itself, it’s at +4."
  :gaze, []        => "She doesn’t want Gaze by itself."
}

// advice.tests has the last tip, with each mix of boxes and pairs.
test tip {
  :first_sheet                               => "Choose what to jiggle, and send her a sheet. Her choices pile up here."
  :untested([:gaze, :tilt])                  => "Still untested: Gaze, Head tilt. She can only judge what you jiggle."
  :turn_down(:smile)                         => "Smile: she clearly cares, and it drowns out the rest. Pose it at its red bars, and turn its jiggle down."
  :pair_hiding                               => "A pair is still hiding. Keep the unclear features swinging both ways, and watch Pairs."
  :send_strip(:corners(gaze_and_lips))       => "Send her a corner strip of Gaze and Lips. They go together, but it may be the other way round."
  :send_strip(:levels(:smirk, [1, 2, 3, 4])) => "Send her a level strip of Smirk, to narrow down where she wants it. A strip uses no film."
  :keep_swinging(gaze_and_lips)              => "Gaze and Lips go together, but it may be the other way round. Pose both at 0, and keep them swinging both ways."
  :fine_tune                                 => "To fine-tune, hold the pairs still in their best corner, and jiggle the rest around the print."
}

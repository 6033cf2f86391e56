import ./rules/average { Averages, Confidence, Tally }

// A reading in which the circled faces are this many tenths of a level above the rest.
fn reading_of(tenths: Int, confidence: Confidence) -> Reading {
  averages = Averages {
    circled: Tally { count: 10, total: 20 + tenths },
    rejected: Tally { count: 30, total: 60 },
  }

  Reading { averages, confidence, strength: 9.9 }
}

test lean {
  :eyes, none, false, false                    => "untested"
  :eyes, none, true, false                     => "not tried here"
  :eyes, none, true, true                      => "in a pair!"
  :eyes, reading_of(-4, :unclear), true, false => "unclear −0.4"
  :eyes, reading_of(-4, :hunch), true, false   => "sleepier? −0.4"
  :eyes, reading_of(4, :hunch), true, false    => "wider? +0.4"
  :eyes, reading_of(-4, :clear), true, false   => "sleepier! −0.4"
  :eyes, reading_of(52, :clear), true, false   => "wider! +5.2"
  :eyes, reading_of(-12, :clear), true, true   => "in a pair! −1.2"
}

fn pairing_after_strip(confidence: Confidence, favorite: pairs.Corner) -> Text {
  pair = Pair { first: :gaze, second: :lips }
  shares = [average.Share { shown: 9, circled: 2 }; 4]
  pairing(pair, Finding { pair, shares, favorite, strength: 9.9, confidence, chosen: :low_high })
}

test "Pairs says what she chose on a strip, whether or not the pair is clear" {
  choice = "On a test strip she chose a glance left with an open mouth."
  expect pairing_after_strip(:clear, :low_high) == "These go together! {choice}"
  expect pairing_after_strip(:hunch, :high_low)
    == "A hunch, which may be chance: she circles a glance right with tight lips most often. {choice}"
  expect pairing_after_strip(:unclear, :high_low)
    == "There’s no sign yet that Gaze and Lips go together. {choice}"
}

test open_levels {
  :smirk, [-7, -6] => "If she wants Smirk by itself, it’s from −7 to −6."
  :smile, [4]      => "If she wants Smile by itself, it’s at +4."
  :gaze, []        => "She doesn’t want Gaze by itself."
}

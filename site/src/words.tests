import ./rules/average { Averages, Confidence, Tally }

// A reading in which the circled faces are this many tenths of a level above the rest.
fn reading_of(tenths: Int, confidence: Confidence) -> Reading {
  averages = Averages {
    circled: Tally { count: 10, total: 20 + tenths },
    rejected: Tally { count: 30, total: 60 },
  }

  Reading { averages, confidence, strength: 9.9 }
}

test lean {
  :eyes, none, false                     => "untested"
  :eyes, reading_of(-4, :unclear), false => "unclear −0.4"
  :eyes, reading_of(-4, :hunch), false   => "sleepier? −0.4"
  :eyes, reading_of(4, :hunch), false    => "wider? +0.4"
  :eyes, reading_of(-4, :clear), false   => "sleepier! −0.4"
  :eyes, reading_of(52, :clear), false   => "wider! +5.2"
  :eyes, reading_of(-12, :clear), true   => "in a pair! −1.2"
}

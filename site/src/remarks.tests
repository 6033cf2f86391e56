import ./rules/face { Level }
import ./rules/helpers { sheet_of }
import ./rules/taste { Taste, Wish }

fn last_word(grade: Percent) -> Text { about_portrait(grade).text.cut_last(' ').1 else "" }

test last_word {
  0   => "all?"
  34  => "all?"
  35  => "passport."
  69  => "passport."
  70  => "missing."
  89  => "missing."
  90  => "window."
  99  => "window."
  100 => "weep."
}

// No sheet that varied can show that she doesn't care, since one who does might circle the same
// six.
test "circles that either a caring or an indifferent taste would give are put down to either" (
  feature: Feature,
  ideal: Level,
  levels: [Level; 24],
  index: u8,
) {
  caring = Taste {
    ideal: posed([(feature, ideal)]),
    wishes: [Wish { liking: :alone(feature), weight: 1 }],
  }

  best_first =
    levels.map(level => posed([(feature, level)])).sorted_by(shown => caring.displeasure(shown))
  judged = sheet_of(caring, best_first)
  expect judged == sheet_of(Taste { ideal: Face {}, wishes: [] }, best_first)

  said = about_sheet(judged, index).text
  if levels.all(level => level == levels[0]) {
    expect said == "This is one face, twenty-four times. I circled the first six."
  } else {
    expect said.contains("all the same to me") and said.contains("luck")
  }
}

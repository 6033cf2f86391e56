import ./average { Averages, Confidence, Tally }
import ./face { Face }
import ./helpers { levels_from, smile_strip, taste_in }
import ./sitting { Mood, Number, Sitting }
import ./strip { Request }

test "a level halfway between two faces goes to the earlier" {
  expect of([smile_strip(4, [9, 3, 7, 5])], :smile) == levels_from(-10, 4)
  expect of([smile_strip(-7, [-9, -7, -5, -3])], :smile) == [-7, -6]
  expect of([smile_strip(9, [-6, -2, 2, 6])], :smile) == levels_from(5, 10)
}

test "each strip narrows its own feature, and no other" {
  strips = [smile_strip(4, [-10, -9, -8, -7]), smile_strip(4, [3, 5, 7, 9])]
  expect of(strips[..1], :smile) == levels_from(-7, 10)
  expect of(strips, :smile) == levels_from(-7, 4)
  expect of(strips, :eyes) == levels_from(-10, 10)
}

test "no level is open after answers that no one level explains" {
  expect of([smile_strip(6, [-6, -2, 2, 6]), smile_strip(-6, [-6, -2, 2, 6])], :smile) == []
}

test "the level that she wants by itself stays open, in any pose" (
  number: Number,
  mood: Mood,
  asked: [([Level; 4], Face); 6],
  rank: u8,
) {
  wanted = taste_in(number, mood)
  :alone(feature) = wanted.wishes[rank % mood.singles].liking else panic("singles come first")
  var played = Sitting(number, mood)
  for (levels, pose) in asked {
    played.send_strip(Request { question: :levels(feature, levels), pose })
  }

  expect of(played.strips, feature).has(wanted.ideal.level(feature))
}

fn leaning(difference: Int, confidence: Confidence) -> Reading {
  averages = Averages {
    circled: Tally { count: 1, total: difference },
    rejected: Tally { count: 3, total: 0 },
  }

  Reading { averages, confidence, strength: 9.9 }
}

test suggest {
  face.all_levels, none                    => [-8, -3, 3, 8]
  face.all_levels, leaning(1, :unclear)    => [-8, -3, 3, 8]
  face.all_levels, leaning(1, :hunch)      => [2, 4, 7, 9]
  face.all_levels, leaning(-1, :clear)     => [-9, -7, -4, -2]
  levels_from(-10, 3), leaning(1, :clear)  => [-9, -5, -2, 2]
  levels_from(-7, -6), leaning(-1, :clear) => [-7, -6, -5, -4]
  levels_from(9, 10), leaning(1, :clear)   => [7, 8, 9, 10]
  [], leaning(1, :clear)                   => [-8, -3, 3, 8]
}

test "the suggested levels differ, and narrow the open ones whichever she wants" {
  reading = leaning(each(-1, 0, 1), :clear)
  for low in face.all_levels {
    for high in low..=max_level {
      open = levels_from(low, high)
      suggested = suggest(open, reading)
      expect Set.of(suggested).size == 4
      for wanted in open {
        left = of([smile_strip(wanted, suggested)], :smile).filter(level => open.has(level))
        expect if open.size <= 4 { left == [wanted] } else { left.size <= open.size - 3 }
      }
    }
  }
}

import ./face { posed }
import ./helpers { sheet_of }
import ./taste { Taste, Wish }

const eyes_and_smirk = Pair { first: :eyes, second: :smirk }

// A face for each mix of two levels of the eyes and of the smirk, in the given order.
fn mixes(levels: [(Level, Level)]) -> List<Face> {
  levels.map(((eyes, smirk)) => posed([(:eyes, eyes), (:smirk, smirk)]))
}

// Each corner gets three bold faces and three faint ones.
fn every_corner() -> List<Face> {
  mixes([(6, 6), (6, -6), (-6, 6), (-6, -6), (1, 1), (1, -1), (-1, 1), (-1, -1)])
}

fn wanting(likings: [taste.Liking]) -> Taste {
  Taste {
    ideal: posed([(:eyes, 6), (:smirk, -6)]),
    wishes: likings.map(liking => Wish { liking, weight: 1 }),
  }
}

test "a pair that the averages miss shows in its corners" {
  sheets = [sheet_of(wanting([:together(:eyes, :smirk)]), every_corner())].repeat(2)
  expect average.averages(sheets, :eyes)?.difference() == 0.0

  found = finding(sheets, eyes_and_smirk) else panic("both features swung")
  expect found.share(:high_low) == Share { shown: 12, circled: 6 }
  expect found.share(:high_high) == Share { shown: 12, circled: 0 }

  // The diagonals' rates are a half and nothing, and chance's deviation is √(3/16 × 2/24) = 1/8.
  expect found.strength.is_near(4.0, 0.000001) and found.confidence == :clear
  expect findings(sheets) == [found]
}

test "two features that she likes separately aren't taken for a pair" {
  sheets = [sheet_of(wanting([:alone(:eyes), :alone(:smirk)]), every_corner())].repeat(6)
  found = finding(sheets, eyes_and_smirk) else panic("both features swung")
  expect found.favorite == :high_low and found.confidence == :unclear
  expect eyes_and_smirk.describe(found.favorite) == "wide eyes with a smirk left"
}

test "a pair is untested until both features swing both ways on one sheet" {
  wanted = wanting([:together(:eyes, :smirk)])
  only_eyes = sheet_of(wanted, mixes([(6, 0), (-6, 0)]))
  only_smirk = sheet_of(wanted, mixes([(0, 6), (0, -6)]))
  one_sided = sheet_of(wanted, mixes([(6, 2), (-6, 8)]))
  expect findings([only_eyes, only_smirk, one_sided]) == []
}

test "a face with either feature at rest is in no corner" {
  judged = sheet_of(wanting([:alone(:eyes)]), mixes([(0, 6), (6, 0), (3, 3), (-3, -3)]))
  found = finding([judged], eyes_and_smirk) else panic("both features swung")
  expect found.shares.map(share => share.shown) == [0, 6, 6, 0] and found.strength == 0.0
}

expect all().size == 36

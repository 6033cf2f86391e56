import ./face { posed }
import ./helpers { sheet_of, sheets_after }
import ./sheet { Setup }
import ./sitting { Mood, Number }
import ./strip { Request }
import ./taste { Taste, Wish }

const eyes_and_smirk = Pair { first: :eyes, second: :smirk }

// A face for each mix of two levels of the eyes and of the smirk, in the given order.
fn mixes(levels: [(Level, Level)]) -> List<Face> {
  levels.map(((eyes, smirk)) => posed([(:eyes, eyes), (:smirk, smirk)]))
}

// Each corner gets three bold faces and three faint ones.
fn every_corner() -> List<Face> {
  mixes([(6, 6), (6, -6), (-6, 6), (-6, -6), (1, 1), (1, -1), (-1, 1), (-1, -1)])
}

fn wanting(likings: [taste.Liking]) -> Taste {
  Taste {
    ideal: posed([(:eyes, 6), (:smirk, -6)]),
    wishes: likings.map(liking => Wish { liking, weight: 1 }),
  }
}

test "a pair that the averages miss shows in its corners" {
  sheets = [sheet_of(wanting([:together(:eyes, :smirk)]), every_corner())].repeat(2)
  expect average.averages(sheets, :eyes)?.difference() == 0.0

  found = finding(sheets, [], eyes_and_smirk) else panic("both features swung")
  expect found.share(:high_low) == Share { shown: 12, circled: 6 }
  expect found.share(:high_high) == Share { shown: 12, circled: 0 }

  // The diagonals' rates are a half and nothing, and chance's deviation is √(3/16 × 2/24) = 1/8.
  expect found.strength.is_near(4.0, 0.000001) and found.confidence == :clear
  expect findings(sheets, []) == [found]
}

test "one sheet of that pair is only a hunch, and sheets that don't test it add nothing" {
  wanted = wanting([:together(:eyes, :smirk)])
  one_sided = sheet_of(wanted, mixes([(6, -6), (6, 6), (2, -2)]))
  found = finding([one_sided, sheet_of(wanted, every_corner()), one_sided], [], eyes_and_smirk)
    else panic("both features swung")
  expect found.shares.map(share => (share.circled, share.shown)) == [(3, 6), (0, 6), (0, 6), (3, 6)]

  // Chance's deviation is √(3/16 × 2/12), so a gap of a half is √8 of them.
  expect found.strength.is_near(2.828, 0.001) and found.confidence == :hunch
}

test "two features that she likes separately aren't taken for a pair" {
  sheets = [sheet_of(wanting([:alone(:eyes), :alone(:smirk)]), every_corner())].repeat(6)
  found = finding(sheets, [], eyes_and_smirk) else panic("both features swung")
  expect found.favorite == :high_low and found.confidence == :unclear
  expect eyes_and_smirk.describe(found.favorite) == "wide eyes with a smirk left"
}

test "a pair is untested until both features swing both ways on one sheet" {
  wanted = wanting([:together(:eyes, :smirk)])
  only_eyes = sheet_of(wanted, mixes([(6, 0), (-6, 0)]))
  only_smirk = sheet_of(wanted, mixes([(0, 6), (0, -6)]))
  one_sided = sheet_of(wanted, mixes([(6, 2), (-6, 8)]))
  expect findings([only_eyes, only_smirk, one_sided], []) == []
}

test "a face with either feature at rest is in no corner" {
  judged = sheet_of(wanting([:alone(:eyes)]), mixes([(0, 6), (6, 0), (3, 3), (-3, -3)]))
  found = finding([judged], [], eyes_and_smirk) else panic("both features swung")
  expect found.shares.map(share => share.shown) == [0, 6, 6, 0] and found.strength == 0.0
}

// A corner strip on which she circles this corner.
fn choosing(pair: Pair, corner: Corner) -> Strip {
  wanted = Taste {
    ideal: pair.posed(Face {}, corner),
    wishes: [Wish { liking: :together(pair.first, pair.second), weight: 1 }],
  }

  strip.judge(wanted, Request { question: :corners(pair), pose: Face {} })
}

test "a strip that's sent for a hunch settles the pair once it's clear, and not before" {
  corner = each(Corner.all)
  judged = sheet_of(wanting([:together(:eyes, :smirk)]), every_corner())
  strips = [choosing(eyes_and_smirk, corner)]

  hunch = finding([judged], [], eyes_and_smirk) else panic("both features swung")
  expect hunch.confidence == :hunch
  expect finding([judged], strips, eyes_and_smirk) == Finding { ..hunch, chosen: corner }

  clear = finding([judged, judged], [], eyes_and_smirk) else panic("both features swung")
  settled = finding([judged, judged], strips, eyes_and_smirk) else panic("both features swung")
  expect settled == Finding { ..clear, favorite: corner, chosen: corner }
  expect clear.may_be_reversed() and not settled.may_be_reversed()
}

test "only the pair's own latest strip counts" {
  sheets = [sheet_of(wanting([:together(:eyes, :smirk)]), every_corner())].repeat(2)
  strips = [
    choosing(eyes_and_smirk, :high_low),
    choosing(eyes_and_smirk, :low_low),
    choosing(Pair { first: :eyes, second: :tilt }, :high_high),
  ]

  expect finding(sheets, strips, eyes_and_smirk)?.favorite == :low_low
  expect finding(sheets, strips[2..], eyes_and_smirk) == finding(sheets, [], eyes_and_smirk)
}

// A pair with these circles and faces in its favorite corner and in the opposite one. Neither of
// the other two corners has a circle.
fn pair_with(
  best: (Size, Size),
  across: (Size, Size),
  favorite: Corner,
  confidence: Confidence = :clear,
) -> Finding {
  var shares = [Share { shown: 24 }; 4]
  shares[Int(favorite)] = Share { circled: best.0, shown: best.1 }
  shares[3 - Int(favorite)] = Share { circled: across.0, shown: across.1 }
  Finding { pair: eyes_and_smirk, shares, favorite, strength: 4.0, confidence, chosen: none }
}

test "a lead of exactly what's needed settles a pair, and one circle fewer doesn't" {
  favorite = each(Corner.all)
  expect not pair_with((12, 24), (6, 24), favorite).may_be_reversed()
  expect pair_with((11, 24), (6, 24), favorite).may_be_reversed()
}

test "a tie never settles a clear pair, and a weaker pair isn't said to be reversed" {
  confidence = each(Confidence.all)
  tie = pair_with((48, 96), (48, 96), :low_low, confidence: confidence)
  expect tie.may_be_reversed() == (confidence == :clear)
}

test "a pair is settled just when its lead is 2 × √(3/16 × (1/m + 1/n)) or more" {
  for m in 1..=48 {
    for n in 1..=48 {
      needed = 2.0 * (3.0 / 16.0 * (1.0 / F64(m) + 1.0 / F64(n))).sqrt()
      for best in 0..=m {
        for across in 0..=n {
          // The allowance is for this test's own rounding, where the lead is exactly enough.
          is_settled = F64(best) / F64(m) - F64(across) / F64(n) >= needed - 1e-12
          expect pair_with((best, m), (across, n), :high_low).may_be_reversed() == not is_settled
        }
      }
    }
  }
}

// Each corner's faces and circles, counted slowly, in the order of `Corner.all`.
fn plain_corners(sheets: [Sheet], pair: Pair) -> List<(Int, Int)> {
  tests = sheets.filter(judged => [pair.first, pair.second].all(feature => {
    levels = judged.frames.map(frame => frame.face.level(feature)).sorted()
    levels[0] < 0 and levels[23] > 0
  }))

  if tests.is_empty() { return [] }
  [(-1, 1), (1, 1), (-1, -1), (1, -1)].map(signs => {
    frames = tests.flat_map(judged => judged.frames).filter(frame => {
      (frame.face.level(pair.first).clamp(-1, 1), frame.face.level(pair.second).clamp(-1, 1))
        == signs
    })

    (frames.size, frames.count(frame => frame.is_circled))
  })
}

// The two best corners have to be across from each other, and clear of the other two.
fn plain_strength(corners: [(Int, Int)]) -> F64 {
  if corners.any(((shown, _)) => shown == 0) { return 0.0 }
  rates = corners.map(((shown, circled)) => F64(circled) / F64(shown))
  [a, b, c, d] = [0, 1, 2, 3].sorted_by(i => -rates[i]) else panic("there are four corners")
  if a + b != 3 or rates[b] == rates[c] { return 0.0 }

  (best, rest) = (F64(corners[a].0 + corners[b].0), F64(corners[c].0 + corners[d].0))
  gap = F64(corners[a].1 + corners[b].1) / best - F64(corners[c].1 + corners[d].1) / rest
  gap / (3.0 / 16.0 * (best + rest) / (best * rest)).sqrt()
}

test "the findings of a real sitting agree with a plain count" (
  number: Number,
  mood: Mood,
  setups: [Setup; 2],
) {
  sheets = sheets_after(number, mood, setups)
  listed = findings(sheets, [])
  expect listed.size == all().count(pair => not plain_corners(sheets, pair).is_empty())
  expect listed.map(found => -found.strength).is_sorted()
  for found in listed {
    corners = plain_corners(sheets, found.pair)
    expect found.shares.map(share => (Int(share.shown), Int(share.circled))) == corners
    expect found.strength.is_near(plain_strength(corners), 0.000001)
    expect (found.confidence == :clear) == (found.strength >= 3.3)
    expect (found.confidence == :unclear) == (found.strength < 2.3)
  }
}

expect all().size == 36

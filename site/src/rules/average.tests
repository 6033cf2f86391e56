import random
import ./helpers { likes_smile, sheet_of, smiles, wide_setup }
import ./sheet { Setup }

// She circles the six faces at 6, and the others average -2.
fn wide_sheet() -> Sheet { sheet_of(likes_smile(6), smiles([-6, 6, -2, 2])) }

test "the difference is the circled average minus the rejected one" {
  found = averages([wide_sheet()], :smile) else panic("the smile varied")
  expect found.circled == Tally { count: 6, total: 36 }
  expect found.rejected == Tally { count: 18, total: -36 }
  expect found.difference() == 8.0
}

test "sheets are pooled, apart from those on which the feature was held still" {
  narrow = sheet_of(likes_smile(6), smiles([6, 7, 8, 9]))
  still = sheet_of(likes_smile(6), smiles([-10]))
  found = averages([wide_sheet(), still, narrow], :smile) else panic("the smile varied")
  expect found.circled.mean() == 6.0 and found.rejected.mean() == 3.0
}

test "a feature that she never had a choice about is untested, even if its pose moved" {
  sheets = [sheet_of(likes_smile(6), smiles([-3])), sheet_of(likes_smile(6), smiles([6]))]
  expect reading(sheets, :smile) is none
  expect reading([], :smile) is none
  expect reading([wide_sheet()], :eyes) is none
}

test "strength is the difference in standard deviations of chance" {
  // The variance is 480/23, so chance's is 480/23 × (1/6 + 1/18), or 2.1535 squared.
  once = reading([wide_sheet()], :smile) else panic("the smile varied")
  expect once.strength.is_near(3.715, 0.001) and once.confidence == :clear
  four_times = reading([wide_sheet()].repeat(4), :smile) else panic("the smile varied")
  expect four_times.strength.is_near(7.430, 0.001)
}

test "a sheet that held the feature still doesn't change its strength or its bars" {
  narrow = sheet_of(likes_smile(6), smiles([6, 7, 8, 9]))
  still = sheet_of(likes_smile(6), smiles([-10]))

  // The difference is 3, and chance's deviation is √((480/23 + 30/23) × (1/6 + 1/18)) / 2.
  found = reading([wide_sheet(), still, narrow], :smile) else panic("the smile varied")
  expect found.strength.is_near(2.703, 0.001) and found.confidence == :hunch
  expect histogram([wide_sheet(), still, narrow], :smile).map(share => share.shown)
    == [0, 0, 0, 0, 6, 0, 0, 0, 6, 0, 0, 0, 6, 0, 0, 0, 12, 6, 6, 6, 0]
}

test "a lean toward the low end is just as strong" {
  mirrored = sheet_of(likes_smile(-6), smiles([-6, 6, -2, 2]))
  found = reading([mirrored], :smile) else panic("the smile varied")
  expect found.averages.difference() == -8.0
  expect found.strength.is_near(3.715, 0.001) and found.confidence == :clear
}

test confidence_in {
  0.0   => :unclear
  1.999 => :unclear
  2.0   => :hunch
  2.999 => :hunch
  3.0   => :clear
}

test "the histogram counts the faces at each level" {
  shares = histogram([wide_sheet()], :smile)
  expect shares[4] == Share { shown: 6, circled: 0 }
    and shares[16] == Share { shown: 6, circled: 6 }
  expect shares.sum(share => share.shown) == 24
}

test "a feature that she doesn't care about is seldom called clear" {
  var rng = random.new(1), clear = 0
  for _ in 0..200 {
    sheets = List.filled_by(
      3,
      _ => sheet_of(likes_smile(6), List.filled_by(24, _ => wide_setup.twitch(edit rng))),
    )
    expect reading(sheets, :smile)?.confidence == :clear
    if reading(sheets, :eyes)?.confidence == :clear { clear += 1 }
  }

  expect clear <= 2
}

// The marks are only honest if strength really is in units of chance. Chance passes two deviations
// about one time in 22, which is 45 times in 1,000, give or take 7.
test "a feature that she doesn't care about gets a mark about one time in twenty" {
  var rng = random.new(2), marked = 0
  for _ in 0..1000 {
    sheets = List.filled_by(
      2,
      _ => sheet_of(likes_smile(6), List.filled_by(24, _ => wide_setup.twitch(edit rng))),
    )
    if reading(sheets, :eyes)?.confidence != :unclear { marked += 1 }
  }

  expect 25 <= marked <= 65
}

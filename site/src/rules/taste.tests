import ./face { posed }
import ./sitting { Sitting }

// She wants a smile, and likes lowered brows only with wide eyes.
fn sly() -> Taste {
  Taste {
    ideal: posed([(:smile, 5), (:brow_height, -6), (:eyes, 6)]),
    wishes: [
      Wish { liking: :alone(:smile), weight: 2 },
      Wish { liking: :together(:brow_height, :eyes), weight: 1 },
    ],
  }
}

fn with_smile(brows: Level, eyes: Level) -> Int {
  sly().displeasure(posed([(:smile, 5), (:brow_height, brows), (:eyes, eyes)]))
}

test miss_alone {
  0  => 0
  1  => 1
  3  => 9
  4  => 15
  20 => 111
}

test "half of a pair does nothing for her" {
  expect with_smile(0, 0) == 36
  expect with_smile(-6, 0) == 36 and with_smile(0, 6) == 36
  expect with_smile(-3, 3) == 27
  expect with_smile(-6, 6) == 0 and with_smile(-10, 10) == 0
}

test "a reversed pair pleases her half as much, and a mismatched one jars" {
  expect with_smile(6, -6) == 18
  expect with_smile(6, 6) == 72 and with_smile(-6, -6) == 72
}

test "a portrait's mark is the share of a blank face's displeasure that it removes" {
  // A blank face costs 2 × 21 for the smile and 36 for the pair, which is 78.
  expect sly().grade(Face {}) == 0
  expect sly().grade(posed([(:smile, -10)])) == 0
  expect sly().grade(posed([(:smile, 5)])) == 53
  expect sly().grade(posed([(:smile, 7), (:brow_height, -6), (:eyes, 6)])) == 89
  expect sly().grade(posed([(:smile, 5), (:brow_height, -6), (:eyes, 6), (:tilt, 9)])) == 100
}

test "a portrait that's better than a blank face by less than a hundredth is marked 0" {
  var played = Sitting(7, :impossible)
  portrait = posed([(:brow_height, -1), (:brow_slant, -1)])
  played.take_portrait(portrait)
  wanted = played.revealed_taste() else panic("the portrait has been taken")

  // A blank face costs 5 × 27 + 4 × 39 + 3 × 27 + 2 × 21 + 2 × 6 × 36. The brows take off 6 × 1.
  expect wanted.displeasure(Face {}) == 846 and wanted.displeasure(portrait) == 840
  expect wanted.grade(portrait) == 0
  expect wanted.grade(posed([(:brow_height, -1), (:brow_slant, -2)])) == 1
}

test "an invented taste has the wishes asked for, on different features" (
  seed: u32,
  singles: SingleCount,
  pairs: PairCount,
) {
  var rng = random.new(seed)
  taste = invent(edit rng, singles, pairs)
  expect taste.wishes.count(wish => wish.liking is :alone(_)) == singles
  expect taste.wishes.size == singles + pairs
  expect taste.ideal.levels.count(level => level != 0) == singles + 2 * pairs
  expect taste.ideal.level(:smile) > 0
  expect taste.grade(Face {}) == 0
}

import ./face { posed }
import ./helpers { likes_smile, smiles, wide_setup }
import ./taste

test "she circles the six nearest to her ideal, and breaks the tie for sixth by position" {
  faces = smiles([0, 7, 0, 5, 0, 3, 10, 4, 0, 0, 6, 0, 7, 0, 0, 3, 0, 0, 0, -5, 0, 0, 0, 5])
  expect judge(likes_smile(5), faces).circled_numbers() == [2, 4, 6, 8, 11, 24]
}

test "when she can't tell the faces apart, she circles the first six" {
  faces = List.filled_by(sheet_size, i => posed([(:tilt, i % 10)]))
  expect judge(likes_smile(5), faces).circled_numbers() == [1, 2, 3, 4, 5, 6]
}

test "she circles the same faces that a stable sort puts first" (seed: u32, setup: Setup) {
  var rng = random.new(seed)
  wanted = taste.invent(edit rng, 3, 1)
  faces = List.filled_by(sheet_size, _ => setup.twitch(edit rng))
  numbers = List.filled_by(sheet_size, i => i + 1)
  ranking = numbers.sorted_by(number => wanted.displeasure(faces[number - 1]))
  expect judge(wanted, faces).circled_numbers() == ranking[..6].sorted()
}

test "a jiggled feature reaches every level in its range, which stops at the end of the scale" {
  var rng = random.new(1)
  var setup = Setup { pose: posed([(:eyes, 9)]) }
  setup.jiggles[Int(Feature.eyes)] = 3
  seen = Set.of(List.filled_by(200, _ => setup.twitch(edit rng).level(:eyes)))
  expect seen == Set.of([6, 7, 8, 9, 10])
}

test "every feature jiggles evenly over its range, whatever the others do" {
  var rng = random.new(1)
  faces = List.filled_by(4200, _ => wide_setup.twitch(edit rng))

  // Each count should be 200, give or take 14.
  for feature in Feature.all {
    for level in -10..=10 {
      expect 140 < faces.count(shown => shown.level(feature) == level) < 260
    }

    for other in Feature.all[..Int(feature)] {
      expect 140 < faces.count(shown => shown.level(feature) == shown.level(other)) < 260
    }
  }
}

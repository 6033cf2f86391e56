import ./face { posed }
import ./helpers { wide_setup }

test "the film runs out" {
  var sitting = Sitting(7, :fussy)
  for _ in 0..9 { sitting.send(wide_setup) }
  expect sitting.sheets.size == 6 and sitting.sheets_left() == 0
}

test "no face comes up twice on a whole roll, or in the next sitting" {
  var seen = Set<Face>()
  for number in [7, 8] {
    var sitting = Sitting(number, :patient)
    for _ in 0..8 { sitting.send(wide_setup) }
    for frame in sitting.sheets.flat_map(judged => judged.frames) { seen.add(frame.face) }
  }

  expect seen.size == 2 * 8 * 24
}

test "the portrait ends the sitting, and reveals her taste" {
  var sitting = Sitting(7, :fussy)
  expect sitting.revealed_taste() is none
  sitting.take_portrait(posed([(:smile, 3)]))
  sitting.take_portrait(posed([(:smile, 9)]))
  sitting.send(wide_setup)
  expect sitting.portrait == posed([(:smile, 3)]) and sitting.sheets.is_empty()
  expect sitting.revealed_taste() == sitting.taste
}

test "a number always gives the same sitting, in which each sheet is new" (
  number: Number,
  mood: Mood,
) {
  var first = Sitting(number, mood), second = Sitting(number, mood)
  for _ in 0..2 {
    first.send(wide_setup)
    second.send(wide_setup)
  }

  expect first == second
  expect first.sheets[0] != first.sheets[1]
}

// Saved sittings and shared links hold only a number and a mood, so these mustn't drift.
test "a number and a mood hide the taste that they always have" {
  expect Sitting(7, :patient).taste.ideal.levels == [0, 0, -6, 0, 0, 7, 0, 4, 6]
  expect Sitting(7, :fussy).taste.ideal.levels == [0, 0, -6, 6, -7, 6, 0, 0, 6]
  expect Sitting(7, :impossible).taste.ideal.levels == [-6, -6, 0, 6, 6, 6, -8, -6, 5]
  expect Sitting(7, :impossible).taste.wishes.map(wish => wish.weight) == [5, 4, 3, 2, 6, 6]
}

// Every face and circle of the first fifty sittings' rolls, and the marks of some portraits, boiled
// down to one number.
fn fingerprint(mood: Mood) -> Int {
  var figures = List<Int>()
  for number in 1..=50 {
    var sitting = Sitting(number, mood)
    sitting.send(wide_setup)
    narrow = Setup { pose: sitting.sheets[0].frames[0].face, jiggles: [0, 1, 2, 3, 4, 5, 6, 7, 8] }
    while sitting.can_send() { sitting.send(narrow) }
    for frame in sitting.sheets.flat_map(judged => judged.frames) {
      figures += frame.face.levels.map(level => Int(level))
      figures += [Int(frame.is_circled), sitting.taste.grade(frame.face)]
    }
  }

  var folded = 0
  for figure in figures { folded = (31 * folded + figure).floor_mod(1_000_000_007) }
  folded
}

test "old sittings give the faces, circles and marks that they always have" {
  expect Mood.all.map(fingerprint) == [343833622, 834997740, 380662394]
}

test "later sheets are as they would have been with no strips" (
  number: Number,
  mood: Mood,
  requests: [Request; 3],
) {
  var plain = Sitting(number, mood), asked = Sitting(number, mood)
  for request in requests {
    asked.send_strip(request)
    asked.send(wide_setup)
    plain.send(wide_setup)
  }

  expect asked.sheets == plain.sheets and asked.strips_left() == 3
}

import ./face { posed }
import ./helpers {
  after_wide_sheets, likes_smile, sheet_of, smile_strip, smiles, taste_in, wide_setup,
}
import ./pairs { Pair }
import ./sheet { Setup }
import ./sitting { Mood, Number, Sitting }
import ./taste { Taste, Wish }

test "contrast stretches the print away from the rejected average" {
  // The circled faces average 2, and the rejected ones -2.
  sheets = [sheet_of(likes_smile(6), smiles([-4, 2, -2, 0]))]
  expect develop(sheets, [], 1).face == posed([(:smile, 2)])
  expect develop(sheets, [], 2).face == posed([(:smile, 6)])
  expect develop(sheets, [], 4).face == posed([(:smile, 10)])
}

// At contrasts from 1 to 4, the averages alone put the smile at 2, 6, 10 and 10.
fn printed_smiles(strips: [Strip]) -> List<Level> {
  sheets = [sheet_of(likes_smile(6), smiles([-4, 2, -2, 0]))]
  [1, 2, 3, 4].map(contrast => develop(sheets, strips, contrast).face.level(:smile))
}

test "a level that's been ruled out moves to the nearest open one, and an open one stays" {
  expect printed_smiles([smile_strip(6, [1, 6, 9, 10])]) == [4, 6, 7, 7]
}

test "a strip with the first face circled counts only beside one with another face circled" {
  (first, second) = (smile_strip(4, [3, 5, 7, 9]), smile_strip(4, [-10, 4, 9, 10]))
  expect printed_smiles([first, first]) == [2, 6, 10, 10]
  expect printed_smiles([second]) == [2, 6, 6, 6]
  expect printed_smiles([first, second]) == [2, 4, 4, 4]
  expect printed_smiles([second, first]) == [2, 4, 4, 4]
}

test "with no level open, the print goes by the averages" {
  expect printed_smiles([smile_strip(6, [-6, -2, 2, 6]), smile_strip(-6, [-6, -2, 2, 6])])
    == [2, 6, 10, 10]
}

test "a printed pair's corner comes before the open levels" {
  sheets = sheets_showing(Pair { first: :eyes, second: :smile }, 2)
  expect develop(sheets, [smile_strip(9, [3, 5, 7, 9])], 2).face.level(:smile) == -6
}

test "copying the print leaves an untested feature as it was posed" {
  printed = develop([sheet_of(likes_smile(6), smiles([-4, 2, -2, 0]))], [], 2)
  expect printed.untested.size == 8 and not printed.untested.has(:smile)
  expect printed.over(posed([(:smile, -9), (:eyes, 3)])) == posed([(:smile, 6), (:eyes, 3)])
}

// Sheets on which she likes the pair's first feature high with its second low, and half likes the
// reverse. One makes a hunch, two make it clear, and each one more makes it stronger.
fn sheets_showing(pair: Pair, count: Int) -> List<Sheet> {
  liked = [(6, -6), (6, -6), (1, -1), (-6, 6), (-1, 1), (-1, 1)]
  faces = (liked + [(6, 6), (-6, -6)].repeat(3)).map(((first, second)) => {
    posed([(pair.first, first), (pair.second, second)])
  })

  wishes: List<Wish> = [Wish { liking: :together(pair.first, pair.second), weight: 1 }]
  [sheet_of(Taste { ideal: faces[0], wishes }, faces)].repeat(count)
}

const eyes_and_lips = Pair { first: :eyes, second: :lips }

test "a pair is printed in its favorite corner once it's clear, and not while it's a hunch" {
  // The circled eyes average 2, and the rejected ones -2/9.
  hunch = develop(sheets_showing(eyes_and_lips, 1), [], 1)
  expect hunch.pairs.is_empty() and hunch.face == posed([(:eyes, 2), (:lips, -2)])
  clear = develop(sheets_showing(eyes_and_lips, 2), [], 1)
  expect clear.face == posed([(:eyes, 6), (:lips, -6)])
  expect Feature.all.filter(feature => clear.is_paired(feature)) == [:eyes, :lips]
}

test "of two clear pairs that share a feature, only the stronger is printed" {
  // These share each side of the stronger pair, by each of their own sides.
  weaker = each(
    Pair { first: :brow_height, second: :eyes },
    Pair { first: :eyes, second: :tilt },
    Pair { first: :brow_height, second: :lips },
    Pair { first: :lips, second: :tilt },
  )

  apart = Pair { first: :gaze, second: :blush }
  sheets = sheets_showing(weaker, 3) + sheets_showing(eyes_and_lips, 4) + sheets_showing(apart, 2)
  expect pairs.findings(sheets, []).count(found => found.confidence == :clear) == 3

  printed = develop(sheets, [], 2)
  expect printed.pairs.map(found => found.pair) == [eyes_and_lips, apart]
  expect [Feature.eyes, :lips, :gaze, :blush].map(feature => printed.face.level(feature))
    == [6, -6, 6, -6]
}

test "the print doesn't count a pair that may be reversed unless it's printed" {
  // Two sheets give 8 of 12 against 4 of 12, which isn't settled, and a third settles it.
  weaker = Pair { first: :eyes, second: :tilt }
  alone = sheets_showing(weaker, 2)
  expect develop(alone, [], 2).unsettled().map(found => found.pair) == [weaker]

  both = alone + sheets_showing(eyes_and_lips, 3)
  expect pairs.findings(both, []).count(found => found.may_be_reversed()) == 1
  expect develop(both, [], 2).unsettled().is_empty()
}

// The game has to reward thought. These two players see only what a person would.
type Player = idle | careful

// The idle player jiggles everything on every sheet. The careful one holds still whatever is clear,
// and spends the last two sheets on small jiggles around the print.
fn next_setup(player: Player, game: Sitting) -> Setup {
  var setup = wide_setup
  if player == :idle or game.sheets.size < 2 { return setup }

  printed = develop(game.sheets, [], 2)
  for feature in Feature.all {
    is_paired = printed.is_paired(feature)
    is_clear = average.reading(game.sheets, feature)?.confidence == :clear
    if is_paired or is_clear {
      setup.pose.set(feature, printed.face.level(feature))
      setup.jiggles[Int(feature)] = if game.sheets_left() <= 2 and not is_paired { 4 } else { 0 }
    }
  }

  setup
}

fn grade_of_print(player: Player, number: Number, mood: Mood) -> Int {
  var game = Sitting(number, mood)
  while game.can_send() { game.send(next_setup(player, game)) }
  portrait = develop(game.sheets, [], 2).face
  game.take_portrait(portrait)
  game.revealed_taste()?.grade(portrait) else panic("the portrait has been taken")
}

fn mean_grade(player: Player, mood: Mood) -> Int {
  List.filled_by(40, i => grade_of_print(player, i + 1, mood)).sum() / 40
}

test "her taste emerges in the print, and more clearly for a careful player" {
  set_time_limit(120s)
  mood = each(Mood.fussy, Mood.impossible)
  idle = mean_grade(:idle, mood)
  expect idle >= 50
  expect mean_grade(:careful, mood) >= idle + 5
}

// What a printed pair turns out to be.
type Truth = right | reversed | imagined

// Each pair that the idle player has printed at the end of a roll, in the first sittings.
fn printed_pairs(mood: Mood, last: Number) -> List<(Finding, Truth)> {
  var printed = List<(Finding, Truth)>()
  for number in 1..=last {
    game = after_wide_sheets(number, mood, mood.film)
    wanted = taste_in(number, mood)
    for found in develop(game.sheets, [], 2).pairs {
      printed.push((found, truth_of(found, wanted)))
    }
  }

  printed
}

fn truth_of(found: Finding, wanted: Taste) -> Truth {
  is_wish = wanted.wishes.any(wish => wish.liking.features().count(it => found.pair.has(it)) == 2)
  if not is_wish { return :imagined }
  if found.favorite.first == wanted.ideal.level(found.pair.first) { :right } else { :reversed }
}

// The README gives these rates. Over every number and mood, they're 4,984 reversed and 404 imagined
// in 27,258.
test "about one printed pair in five is reversed, and few are imagined" {
  set_time_limit(120s)
  truths = printed_pairs(:fussy, 100).map(((_, truth)) => truth)
  printed = truths.size
  reversed = truths.count(truth => truth == :reversed)
  imagined = truths.count(truth => truth == :imagined)
  expect printed >= 60 and 10 * imagined <= printed
  expect printed <= 10 * reversed and 4 * reversed <= printed
}

// Over every number and mood, 131 are reversed of the 5,600 that are settled, and 4,853 of the
// 21,658 that aren't.
test "a settled pair is seldom reversed, but sometimes" {
  set_time_limit(120s)
  printed = Mood.all.flat_map(mood => printed_pairs(mood, 500))
  settled = printed.filter(((found, _)) => not found.may_be_reversed())
  expect (printed.count(((_, truth)) => truth == :reversed), printed.size) == (252, 1364)
  expect (settled.count(((_, truth)) => truth == :reversed), settled.size) == (6, 318)
}

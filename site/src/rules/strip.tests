import random
import ./face { posed }
import ./helpers { likes_smile, sheet_of, smile_strip, smiles, taste_in }
import ./sitting { Mood, Number }

fn faces_of(request: Request) -> List<Face> { places.map(place => request.face(place)) }

test "a level strip has its levels lowest first, in the pose" {
  request = Request {
    question: :levels(:smile, [9, 3, 7, -5]),
    pose: posed([(:smile, 1), (:eyes, -2)]),
  }

  expect faces_of(request) == [-5, 3, 7, 9].map(level => posed([(:smile, level), (:eyes, -2)]))
}

test "a corner strip has the corners in the order of Pairs, in the pose" {
  request = Request {
    question: :corners(Pair { first: :gaze, second: :lips }),
    pose: posed([(:gaze, 1), (:eyes, -2)]),
  }

  expect faces_of(request)
      .map(shown => (shown.level(:gaze), shown.level(:lips), shown.level(:eyes)))
    == [(-6, 6, -2), (6, 6, -2), (-6, -6, -2), (6, -6, -2)]
}

test "she circles the nearest level, and the earlier of two that tie" {
  expect smile_strip(10, [9, 3, 7, 5]).circled == 3
  expect smile_strip(6, [9, 3, 7, 5]).circled == 1
}

test "she circles the face that a stable sort puts first" (seed: u32, request: Request) {
  var rng = random.new(seed)
  wanted = taste.invent(edit rng, 4, 2)
  ranking = places.sorted_by(place => wanted.displeasure(request.face(place)))
  expect judge(wanted, request).circled == ranking[0]
}

test "on a corner strip of a pair that she wants, she circles its corner, in any pose" (
  number: Number,
  mood: Mood,
  pose: Face,
) {
  wanted = taste_in(number, mood)
  for wish in wanted.wishes[mood.singles..] {
    [first, second] =
      wish.liking.features().sorted_by(feature => Int(feature)) else panic("pairs come last")
    judged = judge(wanted, Request { question: :corners(Pair { first, second }), pose })
    expect wanted.displeasure_over(wish, judged.request.face(judged.circled)) == 0
  }
}

test "an untested feature or pair, or a repeated level, is refused" {
  pair = Pair { first: :eyes, second: :smile }
  swung = [posed([(:eyes, 3), (:smile, -3)]), posed([(:eyes, -3), (:smile, 3)])]
  only_smiles = [sheet_of(likes_smile(5), smiles([-3, 3]))]
  expect Question.levels(:smile, [1, 2, 3, 4]).refusal([]) == :untested_feature(:smile)
  expect Question.levels(:eyes, [1, 2, 3, 4]).refusal(only_smiles) == :untested_feature(:eyes)
  expect Question.levels(:smile, [4, 2, 3, 4]).refusal(only_smiles) == :repeated(4)
  expect Question.levels(:smile, [4, 2, 3, 1]).refusal(only_smiles) is none
  expect Question.corners(pair).refusal(only_smiles) == :untested_pair(pair)
  expect Question.corners(pair).refusal([sheet_of(likes_smile(5), swung)]) is none
}

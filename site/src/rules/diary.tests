type Move = send(Setup) | take_portrait(Face)

test "a saved diary replays to the sitting that was played" (
  number: Number,
  mood: Mood,
  moves: [Move; 10],
) {
  var played = Sitting(number, mood), diary = Diary { number, mood }
  for move in moves {
    match move {
      :send(setup) => {
        played.send(setup)
        diary.record_sheet(setup)
      }
      :take_portrait(pose) => {
        played.take_portrait(pose)
        diary.record_portrait(pose)
      }
    }
  }

  expect json.decode<Diary>(json.encode(diary)).replay() == played
}

test "a diary that has been padded by hand gets no extra film" {
  padded = Diary { number: 1, mood: :fussy, sent: List.filled(20, Setup {}) }
  expect padded.replay().sheets.size == 6
}

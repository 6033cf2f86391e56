import ./helpers { wide_setup }

type Move = send(Setup) | send_strip(Request) | take_portrait(Face)

test "a saved diary replays to the sitting that was played" (
  number: Number,
  mood: Mood,
  moves: [Move; 10],
) {
  var played = Sitting(number, mood), diary = Diary { number, mood }
  for move in moves {
    match move {
      :send(setup) => {
        played.send(setup)
        diary.record_sheet(setup)
      }
      :send_strip(request) => {
        if request.question.refusal(played.sheets) is none { played.send_strip(request) }
        diary.record_strip(request)
      }
      :take_portrait(pose) => {
        played.take_portrait(pose)
        diary.record_portrait(pose)
      }
    }
  }

  expect json.decode<Diary>(json.encode(diary)).replay() == played
}

test "a diary that has been padded by hand gets no extra film" {
  padded = Diary { number: 1, mood: :fussy, sent: List.filled(20, Setup {}) }
  expect padded.replay().sheets.size == 6
}

const smile_strip = Request { question: :levels(:smile, [3, 5, 7, 9]), pose: Face {} }

test "there are six strips, even in a diary that has been padded by hand" {
  var diary = Diary(8, :patient)
  diary.record_sheet(wide_setup)
  for _ in 0..7 { diary.record_strip(smile_strip) }
  expect diary.strips.size == 6 and diary.replay().sheets_left() == 7
  expect Diary { ..diary, strips: List.filled(20, smile_strip) }.replay().strips.size == 6
}

test "a strip that's refused, or comes after the portrait, spends nothing" {
  var diary = Diary(8, :patient)
  diary.record_strip(smile_strip)
  diary.record_sheet(wide_setup)
  diary.record_strip(Request { ..smile_strip, question: :levels(:smile, [4, 4, 6, 8]) })
  diary.record_portrait(Face {})
  diary.record_strip(smile_strip)
  expect diary.replay().strips_left() == 6
}

test "a diary doesn't continue one with another number or mood, or with a move that it lacks" {
  request = Request { question: :levels(:smile, [3, 5, 7, 9]), pose: Face {} }
  earlier = Diary {
    number: 8,
    mood: :patient,
    sent: [Setup {}],
    strips: [request],
    portrait: Face {},
  }

  expect earlier.continues(earlier) and earlier.continues(Diary(8, :patient))
  for other in [
    Diary { ..earlier, number: 9 },
    Diary { ..earlier, mood: :fussy },
    Diary { ..earlier, sent: [] },
    Diary { ..earlier, sent: [wide_setup, Setup {}] },
    Diary { ..earlier, strips: [] },
    Diary { ..earlier, portrait: none },
  ] {
    expect not other.continues(earlier)
  }
}

import ./face { Face, Level, posed }
import ./sheet { Setup, Sheet, sheet_size }
import ./sitting { Mood, Number, Sitting }
import ./strip { Request, Strip }
import ./taste { Taste, Wish }

pub fn likes_smile(level: Level) -> Taste {
  Taste { ideal: posed([(:smile, level)]), wishes: [Wish { liking: :alone(:smile), weight: 1 }] }
}

// A judged sheet that runs through these faces again and again until it's full.
pub fn sheet_of(wanted: Taste, faces: [Face]) -> Sheet {
  sheet.judge(wanted, List.filled_by(sheet_size, i => faces[i % faces.size]))
}

pub fn smiles(levels: [Level]) -> List<Face> { levels.map(level => posed([(:smile, level)])) }

// Everything jiggles as far as it can, as after "Jiggle all".
pub const wide_setup = Setup { jiggles: [10; 9] }

pub fn after_wide_sheets(number: Number, mood: Mood, count: Int) -> Sitting {
  var played = Sitting(number, mood)
  for _ in 0..count { played.send(wide_setup) }
  played
}

// The sheets of a real sitting. Generated jiggles are mostly small, so two wide sheets come first,
// to give her pairs a chance to show.
pub fn sheets_after(number: Number, mood: Mood, setups: [Setup]) -> List<Sheet> {
  var played = after_wide_sheets(number, mood, 2)
  for setup in setups { played.send(setup) }
  played.sheets
}

// A level strip of the smile, as she'd judge it if she wanted just this one.
pub fn smile_strip(wanted: Level, levels: [Level; 4]) -> Strip {
  strip.judge(likes_smile(wanted), Request { question: :levels(:smile, levels), pose: Face {} })
}

pub fn levels_from(low: Level, high: Level) -> List<Level> {
  List.filled_by(high - low + 1, i => low + i)
}

pub fn taste_in(number: Number, mood: Mood) -> Taste {
  var played = Sitting(number, mood)
  played.take_portrait(Face {})
  played.revealed_taste() else panic("the portrait has been taken")
}

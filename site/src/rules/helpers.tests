import ./face { Face, Level, posed }
import ./sheet { Sheet, sheet_size }
import ./taste { Taste, Wish }

pub fn likes_smile(level: Level) -> Taste {
  Taste { ideal: posed([(:smile, level)]), wishes: [Wish { liking: :alone(:smile), weight: 1 }] }
}

// A judged sheet that runs through these faces again and again until it's full.
pub fn sheet_of(wanted: Taste, faces: [Face]) -> Sheet {
  sheet.judge(wanted, List.filled_by(sheet_size, i => faces[i % faces.size]))
}

pub fn smiles(levels: [Level]) -> List<Face> { levels.map(level => posed([(:smile, level)])) }

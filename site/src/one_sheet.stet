// The switch "This sheet only". It narrows what the plates and the sliders show, and nothing else.
import ./evidence
import ./game
import ./rules/average

// This isn't work, so it's neither saved nor shared with other tabs. afresh.stet turns it off.
pub var is_on = false

// What the plates and the sliders go by.
pub live sheets_read =
  average.sheets_to_read(evidence.sheets, if @is_on { game.open_sheet } else { none })

// Which sheet that is, while the switch is on.
pub live notice: Text = if game.open_sheet >= game.current.sheets.size {
  "Going by the next sheet only, which she hasn’t seen"
} else if game.sheet_progress.is_being_judged(game.open_sheet) {
  "Going by sheet {game.open_sheet + 1} only, which she’s still circling"
} else {
  "Going by sheet {game.open_sheet + 1} only"
}

pub fn turn(is_on: Bool) { @is_on = is_on }

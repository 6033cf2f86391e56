// What the player has learned so far.
import ./game
import ./rules/pairs
import ./rules/print { Contrast }

pub var contrast: Contrast = 2

// A sheet that she's still circling isn't evidence yet.
pub live sheets = if game.send.running {
  game.current.sheets.first_items(max(game.current.sheets.size - 1, 0)).list()
} else {
  game.current.sheets
}

pub live findings = pairs.findings(@sheets)
pub live best_guess = print.develop(@sheets, @contrast)

pub fn set_contrast(chosen: Contrast) { @contrast = chosen }

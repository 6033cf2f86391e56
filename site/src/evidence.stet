// What the player has learned so far.
import ./contrast
import ./game
import ./rules/pairs
import ./rules/print

// A sheet or a strip that she's still circling isn't evidence yet.
pub live sheets = if game.send.running {
  game.current.sheets.first_items(max(game.current.sheets.size - 1, 0)).list()
} else {
  game.current.sheets
}

pub live strips = if game.send_strip.running {
  game.current.strips.first_items(max(game.current.strips.size - 1, 0)).list()
} else {
  game.current.strips
}

pub live findings = pairs.findings(@sheets, @strips)
pub live best_guess = print.develop(@sheets, @strips, contrast.current)

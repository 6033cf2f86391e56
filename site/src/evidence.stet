// What the player has learned so far.
import ./contrast
import ./game
import ./rules/pairs
import ./rules/print

// A sheet or a strip that she's still circling isn't evidence yet.
pub live sheets = game.current.sheets[..game.sheet_progress.judged()].list()
pub live strips = game.current.strips[..game.strip_progress.judged()].list()

pub live findings = pairs.findings(@sheets, @strips)
pub live best_guess = print.develop(@sheets, @strips, contrast.current)

// What the player has learned so far.
import storage
import ./game
import ./rules/pairs
import ./rules/print { Contrast }

// The contrast isn't work, so it's kept apart from the sitting, and outlasts it.
live saved_contrast = storage.slot<Contrast>("perfect-smile-contrast", 2)
pub live contrast = @saved_contrast.value

// A sheet that she's still circling isn't evidence yet.
pub live sheets = if game.send.running {
  game.current.sheets.first_items(max(game.current.sheets.size - 1, 0)).list()
} else {
  game.current.sheets
}

pub live findings = pairs.findings(@sheets)
pub live best_guess = print.develop(@sheets, @contrast)

// app.stet lets this save without game.stet's check, so it must save nothing else.
pub fn set_contrast(chosen: Contrast) { @saved_contrast.set(chosen) }

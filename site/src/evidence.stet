// What the player has learned so far.
import json
import storage
import widgets/toasts
import ./game
import ./rules/pairs
import ./rules/print { Contrast }

// The contrast isn't work, so it's kept apart from the sitting, and outlasts it.
const contrast_key = "perfect-smile-contrast"
live saved_contrast = storage.slot<Contrast>(contrast_key, 2)

// A choice that the browser wouldn't keep still holds in this tab.
var unsaved_contrast: Contrast? = none

pub live contrast = @unsaved_contrast else @saved_contrast.value

// A sheet or a strip that she's still circling isn't evidence yet.
pub live sheets = if game.send.running {
  game.current.sheets.first_items(max(game.current.sheets.size - 1, 0)).list()
} else {
  game.current.sheets
}

pub live strips = if game.send_strip.running {
  game.current.strips.first_items(max(game.current.strips.size - 1, 0)).list()
} else {
  game.current.strips
}

pub live findings = pairs.findings(@sheets, @strips)
pub live best_guess = print.develop(@sheets, @strips, @contrast)

// A proof can't see which key a slot writes to. So the slot only reads, and this names the key
// itself, which lets app.stet prove that it isn't the sitting's.
pub fn set_contrast(chosen: Contrast) {
  is_saved = Storage.set(:local, contrast_key, json.encode(chosen))
  @saved_contrast.read_again()
  @unsaved_contrast = if is_saved { none } else { chosen }
}

task warn_of_unsaved_contrast {
  run while @unsaved_contrast is not none

  warning = "Your changes couldn't be saved on this device."
  _ = await toasts.show_with_button(warning, "OK", kind: :warning, duration: 0s)
}

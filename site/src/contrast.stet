// The print's contrast. It isn't work, so it's saved apart from the sitting, and outlasts it.
import json
import storage
import widgets/toasts
import ./rules/print { Contrast }

const storage_key = "perfect-smile-contrast"
live saved = storage.slot<Contrast>(storage_key, 2)

// A choice that the browser wouldn't keep still holds in this tab.
var unsaved: Contrast? = none

pub live current = @unsaved else @saved.value

// A proof can't see which key a slot writes to. So the slot only reads, and this names the key
// itself, which lets app.stet prove that it isn't the sitting's.
pub fn set(chosen: Contrast) {
  is_saved = Storage.set(:local, storage_key, json.encode(chosen))
  @saved.read_again()
  @unsaved = if is_saved { none } else { chosen }
}

task warn_if_unsaved {
  run while @unsaved is not none

  warning = "Your changes couldn't be saved on this device."
  _ = await toasts.show_with_button(warning, "OK", kind: :warning, duration: 0s)
}

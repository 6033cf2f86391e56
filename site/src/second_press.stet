// The second press of a double one lands on whatever the first has just brought up or uncovered.

const pause = 600ms

// This runs while a warning is too new to have been read.
pub action after_warning() {
  restart if running

  await sleep(pause)
}

// This runs while a click or a tap may have been meant for a dialog that has gone.
pub action after_dialog() {
  restart if running

  await sleep(pause)
}

// The wait ends whenever a dialog opens or closes, and if none is left, the last has just closed.
// Watching the page catches every dialog, however it's closed, with no call in each of them.
task watch_dialogs {
  loop {
    await Window.wait_for_match("dialog")
    if Window.find("dialog", "").is_empty() { after_dialog() }
  }
}

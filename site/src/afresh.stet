// All that a tab drops when its sitting changes, when, and why. None of it is saved, so a reload
// drops it all.
import ./game
import ./one_sheet
import ./rules/diary { Diary }

pub type Event = moved_elsewhere | about_to_start | about_to_take_portrait | new_sitting

pub fn notice(event: Event) {
  match event {
    // What's dropped was about the sitting as it stood. Her circling would hide the wrong sheet or
    // strip, Undo would move sliders that have since been replaced or locked, and the chosen sheet
    // may be gone. Any move in another tab counts, even a slider's, and so does a start or a
    // portrait that's then refused because this tab is out of date.
    :moved_elsewhere | :about_to_start | :about_to_take_portrait => {
      game.stop_circling()
      game.withdraw_undo()
      game.look_at_latest()
    }

    // "This sheet only" is a way of reading one sitting, so it outlasts every move within that.
    :new_sitting => one_sheet.turn(false)
  }
}

// game.stet reports a sitting that this tab starts. One that another tab starts shows only as a
// diary that doesn't continue the last, even if it has the same number. So this can't see a restart
// of a sitting in which nothing had been sent or taken.
var last_moves: Diary? = none

task watch_for_new_sitting {
  restart on game.moves

  if @last_moves is some(earlier) and not game.moves.continues(earlier) { notice(:new_sitting) }
  @last_moves = game.moves
}

// When this changes, the contact sheet, the studio and the darkroom start over, since what their
// views remember was about another taste. That's the open part of the darkroom, the picked pair,
// the strip on show or unsent, and an open last look. The same sitting started again has the same
// key, and keeps them, unless a portrait with no sheet had taken the benches away.
pub live benches_key = (game.current.number, game.current.mood)

// The clock that the twitching faces follow.
import ./game

pub var is_paused = Window.matches_media("(prefers-reduced-motion: reduce)")
pub var ms = 0.0

pub fn toggle() { @is_paused = not @is_paused }

task tick {
  run while not @is_paused and not game.is_over

  loop { @ms = await Window.next_frame() }
}

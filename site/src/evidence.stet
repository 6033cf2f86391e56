// What the player has learned so far.
import ./game

// A sheet that she's still circling isn't evidence yet.
pub live sheets = if game.send.running {
  game.current.sheets.first_items(max(game.current.sheets.size - 1, 0)).list()
} else {
  game.current.sheets
}

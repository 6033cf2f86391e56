// The assistant's tip, under whichever part of the darkroom is open.
import icons { Icon }
import ../advice
import ../evidence
import ../game
import ../words

pub view Tip() {
  live due =
    advice.tip(evidence.sheets, evidence.strips, evidence.best_guess, game.setup, game.current.mood)

  <p class="tip"><Icon name={icons.lightbulb}/>{words.tip(@due)}</p>
}

// The assistant's tip, under whichever part of the darkroom is open.
import icons { Icon }
import ../advice
import ../evidence
import ../game

pub view Tip() {
  <p class="tip">
    <Icon name={icons.lightbulb}/>
    {advice.tip(
      evidence.sheets, evidence.strips, evidence.best_guess, game.setup, game.current.mood,
    )}
  </p>
}

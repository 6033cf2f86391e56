// The best guess at her ideal so far, which the player can copy to the pose.
import ../contrast
import ../evidence
import ../game
import ../words
import ./canvas { Canvas }
import ./slider { Slider }

pub view PrintTray() {
  live printed = evidence.best_guess
  live untested = words.names(@printed.untested)
  live unsettled = @printed.unsettled().size
  live warning = "{@unsettled.with_noun("pair", "pairs")} may be reversed"
  live label = "The print, with {words.describe(@printed.face)}"
    + (if @untested.is_empty() { "" } else { ". Untested: {@untested}" })
    + (if @unsettled == 0 { "" } else { ". {@warning}" })
  live copied = @printed.over(game.setup.pose)

  <div class="tray">
    <figure class="photo">
      <Canvas scene={:print(game.sitter, @printed)} pixels={400} label={@label}/>
      <figcaption>
        "The print"
        if not @printed.untested.is_empty() { <span>" · {@printed.untested.size} untested"</span> }
        if @unsettled > 0 { <span>" · {@warning}"</span> }
      </figcaption>
    </figure>
    <label>
      "Contrast"
      <Slider
        class="slider"
        min="1"
        max="4"
        setting={contrast.current}
        on.set={contrast.set(value)}
      />
      <span aria-hidden="true">"{contrast.current}"</span>
    </label>
    <button
      class="moves-sliders small"
      disabled={game.is_over or @copied == game.setup.pose}
      on.click={game.replace_pose(@copied, "Posed like the print.")}
    >
      "Pose like the print"
    </button>
  </div>
}

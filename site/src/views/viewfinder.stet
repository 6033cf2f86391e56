// A last look at the pose, before the one portrait that counts.
import icons { Icon }
import widgets/dialog
import ../drawing/anatomy { Expression }
import ../evidence
import ../game
import ../words
import ./canvas { Canvas }
import ./final_button { FinalButton }

pub view Viewfinder(on.close) {
  live left = game.current.sheets_left()
  live strips_left = game.current.strips_left()
  live untested = evidence.best_guess.untested

  <dialog.Dialog class="viewfinder" aria-label="The final portrait" on.close={on.close()}>
    <h2>"Hold it right there"</h2>
    <div class="photo">
      <Canvas
        scene={:portrait(game.sitter, Expression(game.setup.pose))}
        pixels={640}
        label="The pose: {words.describe(game.setup.pose)}"
      />
    </div>
    <p>
      "You get one portrait, and it ends the sitting."
      if @left > 0 {
        " You still have {@left.with_noun("sheet", "sheets")} of film."
      }
      if @strips_left > 0 {
        " {@strips_left.with_noun("strip is", "strips are")} unused."
      }
      if not @untested.is_empty() { " Untested: {words.names(@untested)}." }
    </p>
    <footer>
      <button type="button" on.click={on.close()}>"Not yet"</button>
      <FinalButton
        type="button"
        on.press={
          game.take_portrait()
          on.close()
        }
      >
        <Icon name={icons.aperture}/>"Press the shutter"
      </FinalButton>
    </footer>
  </dialog.Dialog>
}

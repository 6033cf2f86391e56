// The sitter, and the controls that pose and jiggle each feature.
import icons { Icon }
import ../drawing/anatomy { Expression }
import ../drawing/twitch
import ../game
import ../motion
import ../one_sheet
import ../rules/face { Face, Feature, max_level }
import ../rules/sheet { sheet_size }
import ../words
import ./canvas { Canvas }
import ./feature_row { FeatureRow }
import ./orders { Orders }

pub view Studio() {
  <section class="studio panel" aria-label="Studio">
    <div class="chair">
      <Mirror/>
      <Orders/>
      if one_sheet.is_on { <p class="going-by">{one_sheet.notice}</p> }
    </div>
    <div class="headings" aria-hidden="true">
      <span>"Feature"</span>
      <span>"Pose"</span>
      <span>"Jiggle"</span>
    </div>
    <ul>
      for feature in Feature.all { <FeatureRow feature={feature}/> }
    </ul>
    <footer>
      <button
        class="moves-sliders ghost small"
        disabled={game.is_over or game.setup.pose == Face {}}
        on.click={game.replace_pose(Face {}, "The face is relaxed.")}
      >
        "Relax the face"
      </button>
      <button
        class="moves-sliders ghost small end"
        disabled={game.is_over}
        on.click={game.set_all_jiggles(0, "Every feature is still.")}
      >
        "Jiggle none"
      </button>
      <button
        class="moves-sliders ghost small"
        disabled={game.is_over}
        on.click={game.set_all_jiggles(max_level, "Every feature jiggles.")}
      >
        "Jiggle all"
      </button>
    </footer>
  </section>
}

// The sitter twitches, but holds still for a moment whenever the pose changes, so that it shows.
view Mirror() {
  var is_holding_still = false

  live pose = game.setup.pose
  live expression = if motion.is_paused or game.is_over or @is_holding_still {
    Expression(@pose)
  } else {
    twitch.at_time(game.setup, sheet_size, motion.ms)
  }

  task hold_still {
    restart on @pose

    @is_holding_still = true
    await sleep(1500ms)
    @is_holding_still = false
  }

  <div class="mirror photo">
    <Canvas
      scene={:portrait(game.sitter, @expression)}
      pixels={400}
      label="The sitter, posed with {words.describe(@pose)}"
    />
    <button
      class="icon small"
      aria-label="Stop the twitching"
      aria-pressed={motion.is_paused}
      on.click={motion.toggle()}
    >
      <Icon name={if motion.is_paused { icons.play } else { icons.pause }}/>
    </button>
  </div>
}

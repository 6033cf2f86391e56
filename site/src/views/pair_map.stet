// A square for every two features, which glows if she seems to like them only together.
import ../drawing/anatomy { Expression }
import ../evidence
import ../game
import ../rules/average { Share }
import ../rules/face { Face, Feature }
import ../rules/pairs { Corner, Finding, Pair }
import ../words
import ./canvas { Canvas }

fn finding_for(pair: Pair) -> Finding? {
  evidence.findings.first_where(found => found.pair == pair)
}

pub view PairMap() {
  // Until the player picks a pair, the strongest one is shown.
  var picked: Pair? = none
  live open = @picked else evidence.findings.first()?.pair

  <div class="pairs">
    <div class="map" role="radiogroup" aria-label="Pairs of features">
      for second in Feature.all {
        <div class="line">
          for first in Feature.all[..Int(second)] {
            pair = Pair { first, second }
            <Square pair={pair} is_open={@open == pair} on.pick={@picked = pair}/>
          }
          <span class.open={@open?.has(second) else false}>{second.label}</span>
        </div>
      }
    </div>
    <div class="detail">
      if @open is some(pair) {
        found = finding_for(pair)
        <p>{words.pairing(pair, found)}</p>
        if found is some(tested) {
          <div class="corners">
            for corner in Corner.all { <CornerButton found={tested} corner={corner}/> }
          </div>
        }
      } else {
        <p>
          "She likes some features only together, and an average can’t show that. Jiggle two both ways on one sheet, and their square here may light up."
        </p>
      }
    </div>
  </div>
}

view Square(pair: Pair, is_open: Bool, on.pick) {
  live found = finding_for(pair)
  live state = @found?.confidence.name else "untested"
  live glow = ((@found?.strength else 0.0) / 4.0).clamp(0.0, 1.0).powi(2)

  <input
    type="radio"
    name="pair"
    data-state={@state}
    aria-label="{words.both(pair)}: {@state}"
    style.background-color="rgb(255 97 82 / {@glow.round_to(2)})"
    checked={is_open}
    on.change={on.pick()}
  />
}

view CornerButton(found: Finding, corner: Corner) {
  live share = found.share(corner)
  live description = found.pair.describe(corner)

  <button
    class="moves-sliders plain"
    disabled={game.is_over}
    class.favorite={found.confidence != :unclear and corner == found.favorite}
    aria-label="Pose {@description}: {@share.circled} of {@share.shown} circled"
    on.click={game.replace_pose(found.pair.posed(game.setup.pose, corner), "Posed {@description}.")}
  >
    <Canvas
      scene={:portrait(game.sitter, Expression(found.pair.posed(Face {}, corner)))}
      pixels={160}
    />
    <span>
      <strong>"{@share.circled} of {@share.shown}"</strong>
      <span class="meter"><i style.width="{100.0 * pairs.rate(@share)}%"></i></span>
      <small>{@description}</small>
    </span>
  </button>
}

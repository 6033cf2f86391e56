// One feature's line in the studio.
import ../evidence
import ../game
import ../one_sheet
import ../rules/average
import ../rules/face { Feature, max_level }
import ../rules/open_levels
import ../words
import ./slider { Slider }

// The scale has a cell for each level. This is how far along it a level's cell begins.
const cell_percent = 100.0 / F64(2 * max_level + 1)

fn percent_before(level: Int) -> F64 { F64(level + max_level) * cell_percent }

pub view FeatureRow(feature: Feature) {
  live level = game.setup.pose.level(feature)
  live jiggle = game.setup.jiggle(feature)
  live range = game.setup.range(feature)
  live reading = average.reading(one_sheet.sheets_read, feature)
  live standing = evidence.best_guess.standing(feature)
  live open = open_levels.of(evidence.strips, feature)
  live is_narrowed = @open.size < face.all_levels.size

  <li data-feature={feature.name}>
    <div class="name">
      <strong>{feature.label}</strong>
      <span
        class="lean {@reading?.confidence.name else "no-figure"}"
        class.paired={@standing == :paired}
      >
        {words.lean(feature, @reading, @standing)}
      </span>
    </div>
    <div class="scale">
      if @is_narrowed and (@open.first(), @open.last()) is (some(low), some(high)) {
        <div
          class="open"
          style.left="{percent_before(low)}%"
          style.right="{100.0 - percent_before(high + 1)}%"
        ></div>
      }
      <Histogram feature={feature}/>
      <div
        class="range"
        hidden={@jiggle == 0}
        style.left="{percent_before(@range.0)}%"
        style.right="{100.0 - percent_before(@range.1 + 1)}%"
      ></div>
      <Slider
        class="slider"
        aria-label="{feature.label} pose"
        aria-describedby={if @is_narrowed { "open-{feature.name}" } else { none }}
        min={-max_level}
        max={max_level}
        setting={@level}
        disabled={game.is_over}
        on.set={game.set_level(feature, value)}
      />
      if game.current.revealed_taste() is some(wanted) and not wanted.ignored().has(feature) {
        ideal = wanted.ideal.level(feature)
        <span
          class="ideal"
          role="img"
          aria-label="She wanted {words.signed(ideal)}"
          style.left="{percent_before(ideal) + cell_percent / 2.0}%"
        >
          "★"
        </span>
      }
      <div class="ends" aria-hidden="true">
        <span>{feature.low}</span>
        <span class="level">{words.signed(@level)}</span>
        <span>{feature.high}</span>
      </div>
    </div>
    <div class="jiggle" class.still={@jiggle == 0}>
      <Slider
        class="slider"
        aria-label="{feature.label} jiggle"
        min="0"
        max={max_level}
        setting={@jiggle}
        disabled={game.is_over}
        on.set={game.set_jiggle(feature, value)}
      />
      <span aria-hidden="true">
        if @jiggle == 0 { "still" } else { "±{@jiggle}" }
      </span>
    </div>
    if @is_narrowed {
      <p id="open-{feature.name}" class="open-words">{words.open_levels(feature, @open)}</p>
    }
  </li>
}

// A bar for each level, as tall as the faces that she has seen there. The red part was circled.
view Histogram(feature: Feature) {
  live shares = average.histogram(one_sheet.sheets_read, feature)
  live tallest = max(@shares.map(share => share.shown).max() else 0, 1)

  <svg
    class="histogram"
    viewBox="0 0 {@shares.size} {@tallest}"
    preserveAspectRatio="none"
    aria-hidden="true"
  >
    for i, share in @shares key i {
      <rect
        class="shown"
        x={F64(i) + 0.1}
        y={@tallest - share.shown}
        width="0.8"
        height={share.shown}
      />
      <rect
        class="circled"
        x={F64(i) + 0.1}
        y={@tallest - share.circled}
        width="0.8"
        height={share.circled}
      />
    }
  </svg>
}

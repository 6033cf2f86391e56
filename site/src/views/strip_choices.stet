// The fields that say what a test strip asks.
import ../advice
import ../evidence
import ../rules/face { Feature, Level }
import ../rules/pairs { Pair }
import ../rules/strip { Question, strip_size }
import ../words

table Kind | label: Str {
  levels   | "Level strip"
  corners  | "Corner strip"
}

// What the next strip asks, until the player changes it. If none is due, it's of the smile, since
// she always wants one.
pub live suggestion = advice.next_strip(evidence.sheets, evidence.strips, evidence.best_guess)
  else suggested_levels(:smile)

fn suggested_levels(feature: Feature) -> Question {
  advice.level_strip(evidence.sheets, evidence.strips, feature)
}

// What the strip asks once the player has chosen its kind.
fn suggested(kind: Kind) -> Question {
  printed = evidence.best_guess
  match kind {
    :levels => suggested_levels(
      advice.feature_to_test(evidence.sheets, evidence.strips, printed) else :smile
    )
    :corners => :corners(
      advice.pair_to_test(printed) else evidence.findings.first()?.pair else pairs.all()[0]
    )
  }
}

pub view StripChoices(question: Question, is_disabled: Bool, on.choose: Question) {
  live kind = if question is :levels(_, _) { Kind.levels } else { Kind.corners }

  <fieldset aria-label="What the strip asks" disabled={is_disabled}>
    <select aria-label="Kind of strip" value={@kind} on.change={on.choose(suggested(value))}>
      for choice in Kind.all { <option value={choice.name}>{choice.label}</option> }
    </select>
    match question {
      :levels(feature, levels) => {
        <select
          aria-label="Feature to test"
          value={feature}
          on.change={on.choose(suggested_levels(value))}
        >
          for choice in Feature.all { <option value={choice.name}>{choice.label}</option> }
        </select>
        <Levels feature={feature} levels={levels} on.choose={on.choose(value)}/>
      }
      :corners(pair) => <Pairs pair={pair} on.choose={on.choose(:corners(value))}/>
    }
  </fieldset>
}

view Levels(feature: Feature, levels: [Level; strip_size], on.choose: Question) {
  live useful = suggested_levels(feature)

  fn set_level(place: Int, level: Level) {
    var changed = levels
    changed[place] = level
    on.choose(:levels(feature, changed))
  }

  <div class="levels">
    for place, level in levels key place {
      <select aria-label="Level {place + 1}" value={level} on.change={set_level(place, value)}>
        for choice in face.all_levels { <option value="{choice}">{words.signed(choice)}</option> }
      </select>
    }
    <button
      type="button"
      class="ghost small"
      aria-label="Suggest levels"
      on.click={on.choose(@useful)}
    >
      "Suggest"
    </button>
  </div>
}

view Pairs(pair: Pair, on.choose: Pair) {
  live all = pairs.all()
  live index = @all.find(pair) else panic("every pair is listed")

  <select aria-label="Pair to test" value={@index} on.change={on.choose(@all[value])}>
    for i, choice in @all key i { <option value="{i}">{words.both(choice)}</option> }
  </select>
}

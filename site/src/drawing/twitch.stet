// The fidgeting that previews a setup. None of these faces is ever judged.
import random
import ../rules/sheet { Setup }
import ./anatomy { Expression }

const beat_ms = 900.0

// A face spends this much of each beat moving, and then holds its new expression.
const moving_share = 0.3

// Each `slot` twitches in its own way and out of step with the others.
pub fn at_time(setup: Setup, slot: Int, ms: F64) -> Expression {
  beats = ms / beat_ms + F64(slot) * 0.382
  beat = beats.floor().to_int_clamped()
  target = on_beat(setup, slot, beat + 1)
  progress = (beats - beats.floor()) / moving_share
  if progress >= 1.0 { return target }
  on_beat(setup, slot, beat).toward(target, 1.0 - (1.0 - progress).powi(3))
}

fn on_beat(setup: Setup, slot: Int, beat: Int) -> Expression {
  var rng = random.stream(slot, beat)
  Expression(setup.twitch(edit rng))
}

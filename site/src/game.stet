// The state of the game.
import router
import widgets/toasts
import ./drawing/sitter { Sitter }
import ./rules/face { Face, Feature, Level, feature_count }
import ./rules/sheet { Amount, Setup }
import ./rules/sitting { Number, Sitting }

// How long she takes to draw her circles.
const judging_time = 1800ms

pub var current = Sitting(first_number(), :patient)
pub var setup = first_setup()

// The sheet that's on show. One past the last is the preview of the next.
pub var open_sheet = 0

pub live is_over = @current.portrait is not none
pub live model = Sitter(@current.number)

// A link can name a sitting, as in `?sitting=42`.
fn first_number() -> Number {
  Number.of(router.query("sitting")?.to_int() else 0) else (1 + Random.below(sitting.last_number))
}

// A few features jiggle to begin with, and the rest are the player's to choose.
fn first_setup() -> Setup {
  var first = Setup {}
  for feature in [Feature.brow_height, :brow_slant, :eyes, :smile, :tilt] {
    first.jiggles[Int(feature)] = face.max_level
  }

  first
}

pub fn set_level(feature: Feature, level: Level) { @setup.pose.set(feature, level) }

// This can wipe out a lot of careful posing at a stroke, so it offers to undo it.
pub action replace_pose(pose: Face, notice: Text) {
  restart if running

  before = copy @setup.pose
  @setup.pose = pose
  if await toasts.show_with_button(notice, "Undo", duration: 6s) { @setup.pose = before }
}

pub fn set_jiggle(feature: Feature, amount: Amount) { @setup.jiggles[Int(feature)] = amount }

pub fn set_all_jiggles(amount: Amount) { @setup.jiggles = [amount; feature_count] }

pub fn look_at(index: Int) { @open_sheet = index }

// This runs for as long as she's circling, so a double click doesn't waste a sheet.
pub action send() {
  skip if running

  if not @current.can_send() { return }
  @open_sheet = @current.sheets.size
  @current.send(@setup)
  await sleep(judging_time)
}

pub fn is_being_judged(index: Int) -> Bool { send.running and index == @current.sheets.size - 1 }

pub fn take_portrait() {
  replace_pose.stop()
  @current.take_portrait(@setup.pose)
  @open_sheet = max(@current.sheets.size - 1, 0)
}

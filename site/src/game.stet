// The state of the game, which the browser keeps between visits and shares among its tabs.
import json { Json }
import storage
import widgets/toasts
import ./afresh
import ./drawing/sitter { Sitter }
import ./progress { Progress }
import ./rules/diary { Diary }
import ./rules/face { Face, Feature, Level, feature_count }
import ./rules/sheet { Amount, Setup }
import ./rules/sitting { Mood, Number, Sitting }
import ./rules/strip { Question, Request }

// How long she takes to draw her circles.
const judging_time = 1800ms

// Where the browser keeps the sitting.
pub const storage_key = "perfect-smile"

// `setup` is where the sliders are now.
data Saved { diary: Diary, setup: Setup }
Saved is Json

var first_visit = fresh(random_number(), :patient)

live saved =
  storage.slot(storage_key, @first_visit, on.outside_change: afresh.notice(:moved_elsewhere))

// The sheet that the player has chosen to look at, if it isn't just the latest.
var chosen_sheet: Int? = none

pub live moves = @saved.value.diary
pub live setup = @saved.value.setup
pub live current = replay_saved()
pub live is_over = @current.portrait is not none
pub live sitter = Sitter(@current.number)

// Whether another sitting could replace this one without throwing any work away.
pub live is_untouched = @saved.value == fresh(@moves.number, @moves.mood)

pub live sheet_progress = Progress {
  sent: @current.sheets.size,
  is_circling: send.running,
  can_send: @current.can_send(),
}

pub live strip_progress = Progress {
  sent: @current.strips.size,
  is_circling: send_strip.running,
  can_send: @current.can_send_strip(),
}

// The sheet that's on show. One past the last is the preview of the next.
pub live open_sheet: Int = @chosen_sheet else @sheet_progress.latest()

// This has a name so that a claim in app.stet can rule out replaying any other diary.
fn replay_saved() -> Sitting { @moves.replay() }

pub fn random_number() -> Number { 1 + Random.below(sitting.last_number) }

// A few features jiggle to begin with, and the rest are the player's to choose.
fn fresh(number: Number, mood: Mood) -> Saved {
  var first = Setup {}
  for feature in [Feature.brow_height, :brow_slant, :eyes, :smile, :tilt] {
    first.jiggles[Int(feature)] = face.max_level
  }

  Saved { diary: Diary(number, mood), setup: first }
}

// A tab that was frozen may have missed another's moves. The player meant this change for what was
// on show, so such a tab only catches up, and this returns false.
fn change_saved(make_change: pure fn(edit Saved)) -> ignorable Bool {
  shown = copy @saved.value
  is_changed = @saved.change(it => {
    if it != shown { return false }
    make_change(edit it)
    true
  })

  if not is_changed {
    toasts.show("The game had moved on in another tab, so that wasn’t done.", kind: :warning)
  }

  is_changed
}

// Returns false if the sitting wasn't started.
pub fn start(number: Number, mood: Mood) -> ignorable Bool {
  afresh.notice(:about_to_start)
  is_started = change_saved(it => it = fresh(number, mood))
  if is_started { afresh.notice(:new_sitting) }
  is_started
}

pub fn set_level(feature: Feature, level: Level) {
  change_saved(it => it.setup.pose.set(feature, level))
}

pub fn set_jiggle(feature: Feature, amount: Amount) {
  change_saved(it => it.setup.jiggles[Int(feature)] = amount)
}

pub fn replace_pose(pose: Face, notice: Text) { replace_setup(Setup { ..@setup, pose }, notice) }

pub fn set_all_jiggles(amount: Amount, notice: Text) {
  replace_setup(Setup { ..@setup, jiggles: [amount; feature_count] }, notice)
}

// This can wipe out a lot of careful work at a stroke, so it offers to undo it. A press that moves
// nothing, such as the second of a double click, leaves the last offer standing.
fn replace_setup(after: Setup, notice: Text) {
  before = copy @setup
  if change_saved(it => it.setup = after) and after != before { offer_undo(before, after, notice) }
}

action offer_undo(before: Setup, after: Setup, notice: Text) {
  restart if running

  if await toasts.show_with_button(notice, "Undo", duration: 6s) {
    change_saved(it => it.setup.undo(before, after))
  }
}

pub fn withdraw_undo() { offer_undo.stop() }

pub fn look_at(index: Int) { @chosen_sheet = index }

pub fn look_at_latest() { @chosen_sheet = none }

// This runs for as long as she's circling, so a double click doesn't waste a sheet.
pub action send() {
  skip if running

  if not @current.can_send() { return }
  look_at_latest()
  if change_saved(it => it.diary.record_sheet(it.setup)) { await sleep(judging_time) }
}

// Like `send`, this runs for as long as she's circling.
pub action send_strip(question: Question) {
  skip if running

  if not @current.can_send_strip() or question.refusal(@current.sheets) is not none { return }
  if change_saved(it => it.diary.record_strip(Request { question, pose: it.setup.pose })) {
    await sleep(judging_time)
  }
}

// Whatever she was circling is judged at once.
pub fn stop_circling() {
  send.stop()
  send_strip.stop()
}

pub fn take_portrait() {
  afresh.notice(:about_to_take_portrait)
  change_saved(it => it.diary.record_portrait(it.setup.pose))
}

// The state of the game.
import ./drawing/sitter { Sitter }
import ./rules/face { Face, Feature, Level, feature_count }
import ./rules/sheet { Amount, Setup }
import ./rules/sitting { Sitting }

pub var current = Sitting(1 + Random.below(sitting.last_number), :patient)
pub var setup = first_setup()

pub live model = Sitter(@current.number)

// A few features jiggle to begin with, and the rest are the player's to choose.
fn first_setup() -> Setup {
  var first = Setup {}
  for feature in [Feature.brow_height, :brow_slant, :eyes, :smile, :tilt] {
    first.jiggles[Int(feature)] = face.max_level
  }

  first
}

pub fn set_level(feature: Feature, level: Level) { @setup.pose.set(feature, level) }

pub fn set_pose(pose: Face) { @setup.pose = pose }

pub fn set_jiggle(feature: Feature, amount: Amount) { @setup.jiggles[Int(feature)] = amount }

pub fn set_all_jiggles(amount: Amount) { @setup.jiggles = [amount; feature_count] }

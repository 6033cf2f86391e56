// A sheet of variations on a pose, and how the photographer judges it.
import json { Json }
import random
import ./face { Face, Feature, Level, feature_count, max_level }
import ./taste { Taste }

pub const sheet_size = 24
pub const circled_count = 6

// How many levels a feature may stray from its pose, either way.
pub type Amount = Int where 0 <= it <= max_level

// What the player asks for on one sheet.
pub data Setup { pose: Face = Face {}, jiggles: [Amount; feature_count] = [0; feature_count] }
pub Setup is Json

pub fn Setup.jiggle(self, feature: Feature) -> Amount { @jiggles[Int(feature)] }

// The lowest and the highest level that the feature can take.
pub fn Setup.range(self, feature: Feature) -> (Level, Level) {
  claim every level: Level {
    (result.0 <= level <= result.1) == ((level - @pose.level(feature)).abs() <= @jiggle(feature))
  }

  (level, jiggle) = (@pose.level(feature), @jiggle(feature))
  (face.nearest_level(level - jiggle), face.nearest_level(level + jiggle))
}

// Takes back a change from `before` to `after`, and leaves every slider that it didn't move.
pub fn Setup.undo(edit self, before: Setup, after: Setup) {
  claim every feature: Feature {
    was_moved = before.pose.level(feature) != after.pose.level(feature)
    @pose.level(feature) == (if was_moved { before } else { old self }).pose.level(feature)
  }

  claim every feature: Feature {
    was_moved = before.jiggle(feature) != after.jiggle(feature)
    @jiggle(feature) == (if was_moved { before } else { old self }).jiggle(feature)
  }

  @pose.undo(before.pose, after.pose)
  for i, amount in before.jiggles {
    if amount != after.jiggles[i] { @jiggles[i] = amount }
  }
}

// No feature strays further from its pose than its jiggle.
pub spec fn Setup.allows(self, shown: Face) -> Bool {
  every feature: Feature {
    (shown.level(feature) - @pose.level(feature)).abs() <= @jiggle(feature)
  }
}

pub fn Setup.twitch(self, edit rng: random.Rng) -> Face {
  claim @allows(result)

  var twitched = @pose
  for feature in Feature.all {
    (low, high) = @range(feature)
    twitched.set(feature, rng.between(low, high))
  }

  twitched
}

pub data Frame { face: Face, is_circled: Bool }

// Only `judge` can make one of these, so whatever takes a Sheet has only faces that she has judged.
pub type Sheet { pub readonly frames: List<Frame> }
  claim @frames.size == sheet_size
  claim 4 * @frames.count(frame => frame.is_circled) == @frames.size

// Every circled face pleases her more than every other one, or else just as much and comes earlier.
pub spec fn follows(frames: [Frame], taste: Taste) -> Bool {
  every i, chosen in frames {
    every j, rejected in frames {
      if chosen.is_circled and not rejected.is_circled {
        taste.displeasure(chosen.face) < taste.displeasure(rejected.face)
          or (taste.displeasure(chosen.face) == taste.displeasure(rejected.face) and i < j)
      }
    }
  }
}

pub fn judge(taste: Taste, faces: [Face]) -> Sheet {
  require faces.size == sheet_size
  claim every i, shown in faces { result.frames[i].face == shown }
  claim follows(result.frames, taste)

  costs = faces.map(shown => taste.displeasure(shown))
  circles = mark_lowest(costs, circled_count)
  Sheet {
    frames: List.filled_by(sheet_size, i => Frame { face: faces[i], is_circled: circles[i] }),
  }
}

// Marks the `wanted` lowest costs. Of equal ones, it marks the earliest.
fn mark_lowest(costs: [Int], wanted: Size) -> List<Bool> {
  require wanted <= costs.size
  claim result.size == costs.size and result.count(is_marked => is_marked) == wanted
  claim are_lowest(costs, result)

  var marks = List.filled(costs.size, false)
  for marked in 0..wanted {
    invariant marks.size == costs.size and marks.count(is_marked => is_marked) == marked

    // Marking the lowest of the rest keeps every mark ahead of everything unmarked.
    invariant are_lowest(costs, marks)

    marks[lowest_unmarked(costs, marks)] = true
  }

  marks
}

spec fn are_lowest(costs: [Int], marks: [Bool]) -> Bool {
  every i in 0..costs.size {
    every j in 0..costs.size {
      if marks[i] and not marks[j] { costs[i] < costs[j] or (costs[i] == costs[j] and i < j) }
    }
  }
}

fn lowest_unmarked(costs: [Int], marks: [Bool]) -> Int {
  require marks.size == costs.size
  claim 0 <= result < costs.size and not marks[result]
  claim every i, cost in costs {
    marks[i] or costs[result] < cost or (costs[result] == cost and result <= i)
  }

  var lowest = marks.find(false) else panic("every cost is marked already")
  for i, cost in costs {
    invariant every j in 0..lowest { marks[j] or costs[lowest] < costs[j] }
    invariant every j in 0..i { marks[j] or costs[lowest] <= costs[j] }

    if not marks[i] and cost < costs[lowest] { lowest = i }
  }

  lowest
}

// The circled frames' numbers, which start at 1.
pub fn Sheet.circled_numbers(self) -> List<Int> {
  claim every number: Int {
    result.has(number) == (1 <= number <= sheet_size and @frames[number - 1].is_circled)
  }

  var numbers = List<Int>()
  for i, frame in @frames {
    if frame.is_circled { numbers.push(i + 1) }
  }

  numbers
}

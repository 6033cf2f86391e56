// What the photographer secretly wants, and how far a face falls short of it.
import random
import ./face { Face, Feature, Level }

// How far from rest both features of a pair have to be for her to be wholly pleased.
pub const pair_level = 6

pub type Weight = Int where 1 <= it <= 9
pub type Percent = Int where 0 <= it <= 100

pub type Liking = alone(Feature) | together(Feature, Feature)
pub data Wish { liking: Liking, weight: Weight }

pub fn Liking.features(self) -> List<Feature> {
  match self {
    :alone(feature) => [feature]
    :together(first, second) => [first, second]
  }
}

// She doesn't care about a feature that no wish names.
pub data Taste { ideal: Face, wishes: List<Wish> }

pub fn Taste.ignored(self) -> List<Feature> {
  claim every feature: Feature {
    result.has(feature) == every wish in @wishes { not names(wish, feature) }
  }

  Feature.all.filter(feature => not @wishes.any(wish => wish.liking.features().has(feature)))
}

pub spec fn names(wish: Wish, feature: Feature) -> Bool {
  match wish.liking {
    :alone(only) => feature == only
    :together(first, second) => feature == first or feature == second
  }
}

// Of two faces, she prefers the one with less of this.
pub fn Taste.displeasure(self, face: Face) -> Int {
  claim result >= 0
  claim if face == @ideal { result == 0 }

  // She's never wholly pleased while one of her wishes is unmet.
  claim (result == 0) == every wish in @wishes { @displeasure_over(wish, face) == 0 }

  @wishes.sum(wish => @displeasure_over(wish, face))
}

pub fn Taste.displeasure_over(self, wish: Wish, face: Face) -> Int {
  claim result >= 0
  claim if face == @ideal { result == 0 }

  wish.weight * match wish.liking {
    :alone(feature) => miss_alone((face.level(feature) - @ideal.level(feature)).abs())
    :together(first, second) => miss_together(@progress(first, face), @progress(second, face))
  }
}

// She forgives a near miss. Further off, each step costs the same, so that one wild feature doesn't
// hide all the others.
fn miss_alone(distance: Int) -> Int {
  if distance <= 3 { distance * distance } else { 6 * distance - 9 }
}

// How far one feature of a pair has come from rest toward her ideal. It's negative if the feature
// went the other way.
type Progress = Int where -pair_level <= it <= pair_level

fn Taste.progress(self, feature: Feature, face: Face) -> Progress {
  (wanted, level) = (@ideal.level(feature), face.level(feature))
  shortfall = if wanted < 0 { level - wanted } else { wanted - level }
  pair_level - shortfall.clamp(0, 2 * pair_level)
}

// A product is what makes her like two features only together: while either is at rest, the other
// makes no difference. Reversing both pleases her half as much, and reversing just one jars.
fn miss_together(first: Progress, second: Progress) -> Int {
  claim result >= 0
  claim (result == 0) == (first == pair_level and second == pair_level)
  claim if first == 0 or second == 0 { result == pair_level * pair_level }

  harmony = first * second
  pair_level * pair_level - (if first < 0 and second < 0 { harmony / 2 } else { harmony })
}

// A portrait's mark is the share of a blank face's displeasure that it removes, rounded down. So
// one that's only a shade better than a blank face gets 0, as a worse one does.
pub fn Taste.grade(self, portrait: Face) -> Percent {
  claim (result == 100) == (@displeasure(portrait) == 0)
  claim is_mark(result, @displeasure(Face {}), @displeasure(portrait))

  percent_won(@displeasure(Face {}), @displeasure(portrait))
}

// The same mark, for just one of her wishes.
pub fn Taste.grade_of(self, wish: Wish, portrait: Face) -> Percent {
  claim is_mark(result, @displeasure_over(wish, Face {}), @displeasure_over(wish, portrait))

  percent_won(@displeasure_over(wish, Face {}), @displeasure_over(wish, portrait))
}

spec fn is_mark(mark: Int, at_rest: Int, left: Int) -> Bool {
  removed = at_rest - left
  if left == 0 { return mark == 100 }
  if 100 * removed < at_rest { return mark == 0 }
  0 < mark < 100 and mark * at_rest <= 100 * removed < (mark + 1) * at_rest
}

fn percent_won(at_rest: Int, left: Int) -> Percent {
  require left >= 0

  if left == 0 { return 100 }
  if left >= at_rest { return 0 }
  100 * (at_rest - left) / at_rest
}

// A portrait that she prefers never gets the lower mark.
pub proof fn grades_follow_taste(taste: Taste, better: Face, worse: Face) {
  claim if taste.displeasure(better) <= taste.displeasure(worse) {
    taste.grade(better) >= taste.grade(worse)
  }
}

// The player is never marked down for a feature that the verdict says she didn't care about.
pub proof fn ignored_features_are_free(taste: Taste, a: Face, b: Face) {
  require every feature: Feature {
    taste.ignored().has(feature) or a.level(feature) == b.level(feature)
  }

  claim taste.displeasure(a) == taste.displeasure(b)

  prove every wish in taste.wishes {
    taste.displeasure_over(wish, a) == taste.displeasure_over(wish, b)
  }
}

// Of a feature that she likes by itself, the level nearer to her ideal always pleases her more.
pub proof fn nearer_is_better(taste: Taste, feature: Feature, weight: Weight, a: Face, b: Face) {
  spec wish = Wish { liking: :alone(feature), weight }
  spec wanted = taste.ideal.level(feature)
  claim (taste.displeasure_over(wish, a) < taste.displeasure_over(wish, b))
    == ((a.level(feature) - wanted).abs() < (b.level(feature) - wanted).abs())
}

// Between two faces that differ only in the features of one wish, that wish decides.
pub proof fn one_wish_decides(taste: Taste, at: Int, a: Face, b: Face) {
  require taste.is_sound() and 0 <= at < taste.wishes.size
  require every feature: Feature {
    names(taste.wishes[at], feature) or a.level(feature) == b.level(feature)
  }

  claim taste.displeasure(a) - taste.displeasure(b)
    == taste.displeasure_over(taste.wishes[at], a) - taste.displeasure_over(taste.wishes[at], b)

  sum_differs_at(
    taste.wishes,
    at,
    wish => taste.displeasure_over(wish, a),
    wish => taste.displeasure_over(wish, b),
  )
}

// Half of a pair does nothing for her, the whole of it pleases her fully, and its reverse pleases
// her half as much.
pub proof fn pairs_need_both(
  taste: Taste,
  first: Feature,
  second: Feature,
  weight: Weight,
  shown: Face,
) {
  require taste.ideal.level(first).abs() == 6 and taste.ideal.level(second).abs() == 6

  spec wish = Wish { liking: :together(first, second), weight }
  spec at_rest = taste.displeasure_over(wish, Face {})
  spec left = taste.displeasure_over(wish, shown)
  spec a = levels_her_way(taste, first, shown)
  spec b = levels_her_way(taste, second, shown)
  claim if a == 0 or b == 0 { left == at_rest }
  claim (left == 0) == (a >= 6 and b >= 6)
  claim if a <= -6 and b <= -6 { 2 * left == at_rest }
}

spec fn levels_her_way(taste: Taste, feature: Feature, shown: Face) -> Int {
  if taste.ideal.level(feature) < 0 { -shown.level(feature) } else { shown.level(feature) }
}

// The first wish is the loudest, and the last ones are hard to hear until it's held still.
const single_weights: [Weight] = [5, 4, 3, 2]
const pair_weight = 6

pub type SingleCount = Int where 1 <= it <= 4
pub type PairCount = Int where 0 <= it <= 2

// Makes up a taste, in which no feature is in two wishes. She always wants some sort of smile.
pub fn invent(edit rng: random.Rng, singles: SingleCount, pairs: PairCount) -> Taste {
  claim result.wishes.size == singles + pairs
  claim result.wishes[0].liking == :alone(:smile) and result.ideal.level(:smile) > 0
  claim every i, wish in result.wishes { (wish.liking is :alone(_)) == (i < singles) }
  claim result.is_sound()

  var others = Feature.all.filter(feature => feature != :smile)
  rng.shuffle(edit others)

  var taste = Taste { ideal: Face {}, wishes: [] }
  for rank in 0..singles {
    invariant taste.is_sound() and taste.leaves_free(others)
    invariant taste.wishes.size == rank and (rank == 0 or taste.ideal.level(:smile) > 0)

    feature = if rank == 0 { Feature.smile } else { draw(edit others) }
    distance = rng.between(4, 8)
    taste.ideal.set(feature, if rank == 0 { distance } else { either_way(edit rng, distance) })
    taste.wishes.push(Wish { liking: :alone(feature), weight: single_weights[rank] })
  }

  for _ in 0..pairs {
    invariant taste.is_sound() and taste.leaves_free(others) and taste.ideal.level(:smile) > 0

    (first, second) = (draw(edit others), draw(edit others))
    taste.ideal.set(first, either_way(edit rng, pair_level))
    taste.ideal.set(second, either_way(edit rng, pair_level))
    taste.wishes.push(Wish { liking: :together(first, second), weight: pair_weight })
  }

  taste
}

// No feature is in two wishes, and a pair is of two features that she wants at 6 or -6.
pub spec fn Taste.is_sound(self) -> Bool {
  every i, wish in @wishes {
    is_apart = every j in 0..i {
      every feature: Feature { not (names(wish, feature) and names(@wishes[j], feature)) }
    }

    is_apart
      and if wish.liking is :together(first, second) {
        first != second and @ideal.level(first).abs() == 6 and @ideal.level(second).abs() == 6
      }
  }
}

// Each of these features is listed once, and is neither the smile nor in a wish.
spec fn Taste.leaves_free(self, features: [Feature]) -> Bool {
  every i, feature in features {
    is_unused = every wish in @wishes { not names(wish, feature) }
    is_unused and feature != :smile and every j in 0..i { features[j] != feature }
  }
}

fn draw(edit features: List<Feature>) -> Feature {
  features.pop() else panic("a taste has more wishes than a face has features")
}

fn either_way(edit rng: random.Rng, level: Level) -> Level {
  if rng.chance(0.5) { level } else { -level }
}

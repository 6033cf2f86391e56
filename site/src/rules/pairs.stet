// What her choices say about two features at once. A pair that she likes only together hardly shows
// in either feature's average, since each helps as often as it hurts.
import json { Json }
import ./average { Confidence, Share }
import ./face { Face, Feature, Level }
import ./sheet { Frame, Sheet }
import ./strip { Strip }
import ./taste { pair_level }

// The earlier feature is first, so that a pair has only one name.
pub data Pair { first: Feature, second: Feature } where Int(first) < Int(second)
pub Pair is Json

pub fn Pair.has(self, feature: Feature) -> Bool { feature == @first or feature == @second }

// Each pair once.
pub fn all() -> List<Pair> {
  claim every pair: Pair { result.has(pair) }

  Feature.all.flat_map(first => Feature.all[Int(first) + 1..].map(second => Pair { first, second }))
}

// Which side of rest each feature of a pair is on.
pub table Corner | first: Level | second: Level {
  low_high       | -pair_level  | pair_level
  high_high      | pair_level   | pair_level
  low_low        | -pair_level  | -pair_level
  high_low       | pair_level   | -pair_level
}

fn Corner.reversed(self) -> Corner {
  claim result.first == -@first and result.second == -@second

  match self {
    :low_high => :high_low
    :high_high => :low_low
    :low_low => :high_high
    :high_low => :low_high
  }
}

spec fn is_in(corner: Corner, pair: Pair, shown: Face) -> Bool {
  (first, second) = (shown.level(pair.first), shown.level(pair.second))
  match corner {
    :low_high => first < 0 and second > 0
    :high_high => first > 0 and second > 0
    :low_low => first < 0 and second < 0
    :high_low => first > 0 and second < 0
  }
}

// A face with either feature at rest is in no corner.
fn Pair.corner_of(self, shown: Face) -> Corner? {
  claim every corner: Corner { (result == corner) == is_in(corner, self, shown) }

  Corner.all.first_where(corner => {
    corner.first * shown.level(@first) > 0 and corner.second * shown.level(@second) > 0
  })
}

// The pose, with these two features moved into the corner.
pub fn Pair.posed(self, take pose: Face, corner: Corner) -> Face {
  claim is_in(corner, self, result)
  claim result.level(@first) == corner.first and result.level(@second) == corner.second
  claim every other: Feature {
    @has(other) or result.level(other) == (old pose).level(other)
  }

  pose.set(@first, corner.first)
  pose.set(@second, corner.second)
  pose
}

pub fn Pair.describe(self, corner: Corner) -> Text {
  "{@first.look(corner.first)} with {@second.look(corner.second)}"
}

pub fn swings(judged: Sheet, feature: Feature) -> Bool {
  claim result == any low in judged.frames {
    any high in judged.frames { low.face.level(feature) < 0 < high.face.level(feature) }
  }

  judged.frames.any(frame => frame.face.level(feature) < 0)
    and judged.frames.any(frame => frame.face.level(feature) > 0)
}

// A sheet tests a pair if both features go to both sides of rest on it.
pub fn Pair.is_tested_by(self, judged: Sheet) -> Bool {
  swings(judged, @first) and swings(judged, @second)
}

// `chosen` is the corner that she circled on the pair's latest corner strip.
pub data Finding {
  pair: Pair,
  shares: [Share; 4],
  favorite: Corner,
  strength: F64,
  confidence: Confidence,
  chosen: Corner?,
}

pub fn Finding.share(self, corner: Corner) -> Share { @shares[Int(corner)] }

// She half likes a pair's reverse, so being sure of a pair isn't being sure of its corner. A clear
// pair is settled when this is false.
pub fn Finding.may_be_reversed(self) -> Bool {
  claim if result { @confidence == :clear and @chosen is none }

  // Only a strip settles a pair whose reverse is circled just as often, or has never been shown.
  spec best = @share(@favorite)
  spec across = @share(@favorite.reversed())
  claim if @confidence == :clear and @chosen is none and not result {
    best.circled * across.shown > across.circled * best.shown
  }

  @confidence == :clear
    and @chosen is none
    and not is_well_ahead(@share(@favorite), @share(@favorite.reversed()))
}

// Whether one rate leads the other by at least 2 × √(3/16 × (1/m + 1/n)). Both sides are multiplied
// by m × n and squared, so that rounding can't decide a lead that's exactly enough.
fn is_well_ahead(ahead: Share, behind: Share) -> Bool {
  (m, n) = (Int(ahead.shown), Int(behind.shown))
  lead = ahead.circled * n - behind.circled * m
  lead > 0 and 4 * lead * lead >= 3 * m * n * (m + n)
}

// This is none for a pair that's untested.
pub fn finding(sheets: [Sheet], strips: [Strip], pair: Pair) -> Finding? {
  claim (result is not none)
    == any judged in sheets { swings(judged, pair.first) and swings(judged, pair.second) }

  claim if result is some(found) {
    found.pair == pair and are_corners(found.shares, evidence_on(sheets, pair), pair)
  }

  claim if result is some(found) { is_latest_choice(found.chosen, strips, pair) }
  claim if result is some(found) {
    if found.confidence == :clear and found.chosen is some(corner) {
      found.favorite == corner
    } else {
      every other in found.shares { rate(other) <= rate(found.share(found.favorite)) }
    }
  }

  // No pair gets a mark on the strength of a corner that she has never been shown.
  claim if result is some(found) and found.confidence != :unclear {
    every share in found.shares { share.shown > 0 }
  }

  claim if result is some(found) {
    not found.strength.is_nan()
      and (found.confidence == :clear) == (found.strength >= 3.3)
      and (found.confidence == :hunch) == (2.3 <= found.strength < 3.3)
  }

  claim if result is not none {
    any judged in sheets {
      average.varies(judged, pair.first) and average.varies(judged, pair.second)
    }
  }

  if not sheets.any(judged => pair.is_tested_by(judged)) { return none }
  shares = count_corners(sheets, pair)
  same = (shares[Int(Corner.high_high)], shares[Int(Corner.low_low)])
  opposite = (shares[Int(Corner.high_low)], shares[Int(Corner.low_high)])
  strength = max(crossover(same, opposite), crossover(opposite, same))
  most_circled =
    Corner.all.max_by(corner => rate(shares[Int(corner)])) else panic("there are four corners")

  // There are 36 pairs for chance to favor, so a pair needs more evidence than one feature does.
  confidence = average.confidence_in(strength, hunch_at: 2.3, clear_at: 3.3)

  // Two separate wishes have a best corner too, so a strip counts only for a pair that's clear.
  chosen = latest_choice(strips, pair)
  favorite = if confidence == :clear and chosen is some(corner) { corner } else { most_circled }
  Finding { pair, shares, favorite, strength, confidence, chosen }
}

fn latest_choice(strips: [Strip], pair: Pair) -> Corner? {
  claim is_latest_choice(result, strips, pair)

  latest = try strips.last_where(judged => judged.request.question == :corners(pair))
  Corner.all[latest.circled]
}

// The circled face of the pair's last corner strip is in this corner, or there's no such strip.
spec fn is_latest_choice(chosen: Corner?, strips: [Strip], pair: Pair) -> Bool {
  corner = chosen else return every judged in strips { judged.request.question != :corners(pair) }
  any at, judged in strips {
    judged.request.question == :corners(pair)
      and is_in(corner, pair, judged.request.face(judged.circled))
      and every later in at + 1..strips.size { strips[later].request.question != :corners(pair) }
  }
}

// No strip makes a pair clear, or moves its counts or its mark.
pub proof fn strips_leave_the_marks(sheets: [Sheet], strips: [Strip], pair: Pair) {
  claim if finding(sheets, strips, pair) returns some(asked)
      and finding(sheets, [], pair) returns some(plain) {
    asked.shares == plain.shares
      and asked.strength == plain.strength
      and asked.confidence == plain.confidence
  }
}

// Every face on the judged sheets where both features swung.
spec fn evidence_on(sheets: [Sheet], pair: Pair) -> [Frame] {
  sheets
    .filter(judged => swings(judged, pair.first) and swings(judged, pair.second))
    .flat_map(judged => judged.frames)
}

spec fn are_corners(shares: [Share; 4], frames: [Frame], pair: Pair) -> Bool {
  every corner: Corner {
    shares[Int(corner)].is_of(frames.filter(frame => is_in(corner, pair, frame.face)))
  }
}

fn count_corners(sheets: [Sheet], pair: Pair) -> [Share; 4] {
  claim are_corners(result, evidence_on(sheets, pair), pair)

  var shares = [Share {}; 4]
  for done, judged in sheets {
    invariant are_corners(shares, evidence_on(sheets[..done], pair), pair)

    if not pair.is_tested_by(judged) { continue }
    spec earlier = evidence_on(sheets[..done], pair)
    for at, frame in judged.frames {
      invariant are_corners(shares, earlier + judged.frames[..at], pair)

      prove identical(earlier + judged.frames[..at + 1], (earlier + judged.frames[..at]) + [frame])
      if pair.corner_of(frame.face) is some(corner) { shares[Int(corner)].add(frame) }
    }
  }

  shares
}

pub fn rate(share: Share) -> F64 {
  claim 0.0 <= result <= 1.001

  if share.shown == 0 { 0.0 } else { F64(share.circled) / F64(share.shown) }
}

// How much more often she circles one diagonal than the other, in standard deviations of chance.
// Two features that she likes separately also make one corner stand out, but then the corner across
// from it is the worst. So this is zero unless both liked corners beat both of the others.
fn crossover(liked: (Share, Share), others: (Share, Share)) -> F64 {
  claim not result.is_nan()

  if others.0.shown == 0 or others.1.shown == 0 { return 0.0 }
  if min(rate(liked.0), rate(liked.1)) <= max(rate(others.0), rate(others.1)) { return 0.0 }

  (high, low) = (pooled(liked), pooled(others))
  chance_variance = 0.25 * 0.75 * (1.0 / F64(high.shown) + 1.0 / F64(low.shown))
  (rate(high) - rate(low)) / chance_variance.sqrt()
}

fn pooled(shares: (Share, Share)) -> Share {
  Share { shown: shares.0.shown + shares.1.shown, circled: shares.0.circled + shares.1.circled }
}

// Every pair that has been tested, with the strongest first.
pub fn findings(sheets: [Sheet], strips: [Strip]) -> List<Finding> {
  claim every found in result { identical(finding(sheets, strips, found.pair), some(found)) }
  claim every pair: Pair {
    finding(sheets, strips, pair) is none or any found in result { found.pair == pair }
  }

  claim every later in 0..result.size {
    every earlier in 0..later { result[earlier].strength >= result[later].strength }
  }

  all().filter_map(pair => finding(sheets, strips, pair)).sorted_by(found => -found.strength)
}

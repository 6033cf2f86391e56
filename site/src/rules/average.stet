// What her choices say about one feature at a time: the circled faces' average level, minus the
// rejected faces'. Nothing here knows her taste.
import ./face { Feature, max_level }
import ./sheet { Frame, Sheet, circled_count, sheet_size }

// All the judged sheets, or `only` the one at this place on the roll. That's no sheet at all if she
// hasn't judged it.
pub fn sheets_to_read(sheets: [Sheet], only: Int?) -> List<Sheet> {
  claim if only is none { result == sheets }
  claim if only is some(index) {
    if 0 <= index < sheets.size { result == [sheets[index]] } else { result.is_empty() }
  }

  index = only else return sheets.list()
  if sheets.get(index) is some(judged) { [judged] } else { [] }
}

// Whether she had a choice about this feature on the sheet.
pub fn varies(judged: Sheet, feature: Feature) -> Bool {
  claim result == any a in judged.frames {
    any b in judged.frames { a.face.level(feature) != b.face.level(feature) }
  }

  first = judged.frames[0].face.level(feature)
  judged.frames.any(frame => frame.face.level(feature) != first)
}

// The sheets on which a feature was held still would only water its averages down.
fn frames_testing(sheets: [Sheet], feature: Feature) -> List<Frame> {
  sheets.filter(judged => varies(judged, feature)).flat_map(judged => judged.frames)
}

// Some faces, and the sum of one feature's levels in them.
pub data Tally { count: Int, total: Int }

pub fn Tally.mean(self) -> F64 { F64(@total) / F64(@count) }

fn tally(frames: [Frame], feature: Feature) -> Tally {
  Tally { count: frames.size, total: frames.sum(frame => Int(frame.face.level(feature))) }
}

pub data Averages { circled: Tally, rejected: Tally }

pub fn Averages.difference(self) -> F64 { @circled.mean() - @rejected.mean() }

// This is none for a feature that's untested.
pub fn averages(sheets: [Sheet], feature: Feature) -> Averages? {
  claim (result is none) == every judged in sheets { not varies(judged, feature) }
  claim if result is some(found) {
    tallies(found.circled, sheets, feature, true)
      and tallies(found.rejected, sheets, feature, false)
  }

  // Neither average is ever of no faces.
  claim if result is some(found) {
    found.circled.count > 0 and found.rejected.count == 3 * found.circled.count
  }

  if not sheets.any(judged => varies(judged, feature)) { return none }
  frames = frames_testing(sheets, feature)
  proof a_quarter_is_circled(sheets.filter(judged => varies(judged, feature)))
  Averages {
    circled: tally(frames.filter(frame => frame.is_circled), feature),
    rejected: tally(frames.filter(frame => not frame.is_circled), feature),
  }
}

// Every face on the judged sheets where the feature varied.
spec fn evidence_on(sheets: [Sheet], feature: Feature) -> [Frame] {
  sheets.filter(judged => varies(judged, feature)).flat_map(judged => judged.frames)
}

// The tally has each of those faces that she circled, or each that she didn't.
spec fn tallies(found: Tally, sheets: [Sheet], feature: Feature, is_circled: Bool) -> Bool {
  pile = evidence_on(sheets, feature).filter(frame => frame.is_circled == is_circled)
  found.count == pile.size and found.total == pile.sum(frame => frame.face.level(feature))
}

pub type Confidence = unclear | hunch | clear

// A strength is a difference in standard deviations of chance.
pub fn confidence_in(strength: F64, hunch_at: F64 = 2.0, clear_at: F64 = 3.0) -> Confidence {
  if strength >= clear_at { :clear } else if strength >= hunch_at { :hunch } else { :unclear }
}

pub data Reading { averages: Averages, confidence: Confidence, strength: F64 }

pub fn reading(sheets: [Sheet], feature: Feature) -> Reading? {
  claim (result is none) == every judged in sheets { not varies(judged, feature) }
  claim if result is some(shown) {
    tallies(shown.averages.circled, sheets, feature, true)
      and tallies(shown.averages.rejected, sheets, feature, false)
  }

  claim if result is some(shown) {
    (shown.confidence == :clear) == (shown.strength >= 3.0)
      and (shown.confidence == :hunch) == (2.0 <= shown.strength < 3.0)
  }

  found = try averages(sheets, feature)
  strength = found.difference().abs() / chance_spread(sheets, feature)
  Reading { averages: found, confidence: confidence_in(strength), strength }
}

// The standard deviation that the difference would have if she circled faces blindfolded.
fn chance_spread(sheets: [Sheet], feature: Feature) -> F64 {
  tests = sheets.filter(judged => varies(judged, feature))
  piles = 1.0 / F64(circled_count) + 1.0 / F64(sheet_size - circled_count)
  (piles * tests.sum(judged => variance(judged, feature))).sqrt() / F64(tests.size)
}

fn variance(judged: Sheet, feature: Feature) -> F64 {
  levels = judged.frames.map(frame => F64(frame.face.level(feature)))
  mean = levels.sum() / F64(sheet_size)
  levels.sum(level => (level - mean).powi(2)) / F64(sheet_size - 1)
}

// How many faces she has seen of some kind, and how many of those she circled.
pub data Share { shown: Size = 0, circled: Size = 0 } where circled <= shown

pub spec fn Share.is_of(self, frames: [Frame]) -> Bool {
  @shown == frames.size and @circled == frames.count(frame => frame.is_circled)
}

pub fn Share.add(edit self, frame: Frame) {
  @shown += 1
  if frame.is_circled { @circled += 1 }
}

// The faces that went into a feature's averages, at each level from the lowest to the highest.
pub fn histogram(sheets: [Sheet], feature: Feature) -> List<Share> {
  claim are_bars(result, evidence_on(sheets, feature), feature)

  var shares = List.filled(2 * max_level + 1, Share {})
  frames = frames_testing(sheets, feature)
  for at, frame in frames {
    invariant are_bars(shares, frames[..at], feature)

    shares[frame.face.level(feature) + max_level].add(frame)
  }

  shares
}

spec fn are_bars(bars: [Share], frames: [Frame], feature: Feature) -> Bool {
  bars.size == 2 * max_level + 1 and every i, bar in bars {
    bar.is_of(frames.filter(frame => frame.face.level(feature) == i - max_level))
  }
}

// Each sheet brings six circled faces and eighteen rejected ones.
proof fn a_quarter_is_circled(sheets: [Sheet]) {
  spec frames = sheets.flat_map(judged => judged.frames)
  claim frames.count(frame => frame.is_circled) == 6 * sheets.size
  claim frames.count(frame => not frame.is_circled) == 18 * sheets.size

  if sheets.size > 0 { a_quarter_is_circled(sheets[..sheets.size - 1]) }
}

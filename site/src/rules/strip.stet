// A test strip puts one question to the photographer: which of these four faces?
import json { Json }
import ./average
import ./face { Face, Feature, Level }
import ./pairs { Corner, Pair }
import ./sheet { Sheet }
import ./taste { Taste }

pub const strip_size = 4

// Where a face is on a strip. The first is at 0.
pub type Place = Int where 0 <= it < strip_size
pub const places: [Place] = [0, 1, 2, 3]

// How a strip's faces differ. The levels may be given in any order.
pub type Question = levels(Feature, [Level; strip_size]) | corners(Pair)
pub Question is Json

pub type Refusal = untested_feature(Feature) | untested_pair(Pair) | repeated(Level)

// Why the question can't be put to her after these sheets, or none if it can.
pub fn Question.refusal(self, sheets: [Sheet]) -> Refusal? {
  claim (result is none) == @is_fair(sheets)

  match self {
    :levels(feature, levels) => {
      if not sheets.any(judged => average.varies(judged, feature)) {
        return :untested_feature(feature)
      }

      for place in 1..strip_size {
        if levels[..place].has(levels[place]) { return :repeated(levels[place]) }
      }
    }
    :corners(pair) => if not sheets.any(judged => pair.is_tested_by(judged)) {
      return :untested_pair(pair)
    }
  }

  none
}

// It's about a feature or a pair that one of the sheets tested, and has no level twice.
pub spec fn Question.is_fair(self, sheets: [Sheet]) -> Bool {
  match self {
    :levels(feature, levels) => {
      is_tested = any judged in sheets { average.varies(judged, feature) }
      is_tested and every later in 0..strip_size {
        every earlier in 0..later { levels[earlier] != levels[later] }
      }
    }
    :corners(pair) => any judged in sheets {
      pairs.swings(judged, pair.first) and pairs.swings(judged, pair.second)
    }
  }
}

// What the player asks for on one strip.
pub data Request { question: Question, pose: Face }
pub Request is Json

pub fn Request.face(self, place: Place) -> Face {
  claim match @question {
    :levels(feature, levels) => every other: Feature {
      result.level(other)
        == (if other == feature { levels.sorted()[place] } else { @pose.level(other) })
    }
    :corners(pair) => result == pair.posed(@pose, Corner.all[place])
  }

  match @question {
    :levels(feature, levels) => {
      var shown = @pose
      shown.set(feature, levels.sorted()[place])
      shown
    }
    :corners(pair) => pair.posed(@pose, Corner.all[place])
  }
}

// Only `judge` can make one of these. The best quarter of four faces is just one.
pub type Strip { pub readonly request: Request, pub readonly circled: Place }

// The circled face pleases her more than every other one, or else just as much and comes earlier.
pub spec fn Strip.follows(self, taste: Taste) -> Bool {
  every place: Place {
    chosen = taste.displeasure(@request.face(@circled))
    other = taste.displeasure(@request.face(place))
    chosen < other or (chosen == other and @circled <= place)
  }
}

pub fn judge(taste: Taste, request: Request) -> Strip {
  claim result.request == request and result.follows(taste)

  circled = places.min_by(place => taste.displeasure(request.face(place)))
    else panic("a strip has four faces")
  Strip { request, circled }
}

// One whole game: some sheets and test strips, and then a portrait.
import json { Json }
import random
import ./face { Face, Feature }
import ./open_levels
import ./sheet { Setup, Sheet, sheet_size }
import ./strip { Place, Request, Strip }
import ./taste { PairCount, SingleCount, Taste }

pub table Mood | label: Str   | singles: SingleCount | pairs: PairCount | film: Int {
  patient      | "Patient"    | 2                    | 1                | 8
  fussy        | "Fussy"      | 3                    | 1                | 6
  impossible   | "Impossible" | 4                    | 2                | 6
}

pub Mood is Json

pub const strip_count = 6

pub const last_number = 9999

// A sitting's number and her mood decide everything that's random in it.
pub type Number = Int where 1 <= it <= last_number, "Choose a number from 1 to 9999."

pub type Sitting {
  pub readonly number: Number,
  pub readonly mood: Mood,
  pub readonly sheets: List<Sheet>,
  pub readonly strips: List<Strip>,
  pub readonly portrait: Face?,
  taste: Taste,
}
  // One taste explains every sheet and strip of the sitting.
  claim every judged in @sheets { sheet.follows(judged.frames, @taste) }
  claim every judged in @strips { judged.follows(@taste) }
  claim @sheets.size <= @mood.film and @strips.size <= 6

  // So a friend who opens the link faces the same taste, and so does the player after a reload.
  claim @taste == taste_for(@number, @mood) and @taste.is_sound()

pub fn Sitting.new(number: Number, mood: Mood) -> Sitting {
  Sitting { number, mood, sheets: [], strips: [], portrait: none, taste: taste_for(number, mood) }
}

fn taste_for(number: Number, mood: Mood) -> Taste {
  var rng = random.stream(number, -1 - Int(mood))
  taste.invent(edit rng, mood.singles, mood.pairs)
}

fn shoot(number: Number, wanted: Taste, index: Int, setup: Setup) -> Sheet {
  claim sheet.follows(result.frames, wanted)
  claim every frame in result.frames { setup.allows(frame.face) }

  var rng = random.stream(number, index)
  sheet.judge(wanted, List.filled_by(sheet_size, _ => setup.twitch(edit rng)))
}

// The sheet at this place on the roll is the one that this setup gives there.
pub spec fn Sitting.has_shot(self, index: Int, setup: Setup) -> Bool {
  0 <= index < @sheets.size and @sheets[index] == shoot(@number, @taste, index, setup)
}

// The strip at this place is her answer to this request.
pub spec fn Sitting.has_answered(self, index: Int, request: Request) -> Bool {
  0 <= index < @strips.size and @strips[index] == strip.judge(@taste, request)
}

// It's the same sitting, later on: her taste and all that she had judged are as they were.
pub spec fn Sitting.continues(self, earlier: Sitting) -> Bool {
  @number == earlier.number
    and @mood == earlier.mood
    and @taste == earlier.taste
    and @sheets.size >= earlier.sheets.size
    and every i, judged in earlier.sheets { @sheets[i] == judged }
    and @strips.size >= earlier.strips.size
    and every i, judged in earlier.strips { @strips[i] == judged }
}

pub fn Sitting.sheets_left(self) -> Int { @mood.film - @sheets.size }

pub fn Sitting.can_send(self) -> Bool { @portrait is none and @sheets_left() > 0 }

// Shoots a sheet and has her judge it. This does nothing once the film or the sitting is finished.
pub fn Sitting.send(edit self, setup: Setup) {
  spec before = old self
  claim identical(self, Sitting { ..before, sheets: @sheets })
  claim if before.portrait is none and before.sheets.size < before.mood.film {
    @sheets.size == before.sheets.size + 1 and @sheets[..before.sheets.size] == before.sheets
  } else {
    identical(self, before)
  }

  claim every frame in @sheets[before.sheets.size..].flat_map(judged => judged.frames) {
    setup.allows(frame.face)
  }

  claim if @sheets.size > before.sheets.size { @has_shot(before.sheets.size, setup) }

  if not @can_send() { return }
  @sheets.push(shoot(@number, @taste, @sheets.size, setup))
}

pub fn Sitting.strips_left(self) -> Int { strip_count - @strips.size }

pub fn Sitting.can_send_strip(self) -> Bool { @portrait is none and @strips_left() > 0 }

// Has her judge a strip. This does nothing once the strips or the sitting are finished.
pub fn Sitting.send_strip(edit self, request: Request) {
  spec before = old self
  claim identical(self, Sitting { ..before, strips: @strips })
  claim if before.portrait is none and before.strips.size < 6 {
    @strips.size == before.strips.size + 1
      and @strips[..before.strips.size] == before.strips
      and @has_answered(before.strips.size, request)
  } else {
    identical(self, before)
  }

  if @can_send_strip() { @strips.push(strip.judge(@taste, request)) }
}

// Only the first portrait counts.
pub fn Sitting.take_portrait(edit self, pose: Face) {
  claim identical(self, Sitting { ..old self, portrait: (old @portrait) else pose })

  if @portrait is none { @portrait = pose }
}

// No other module can see her taste until the portrait has been taken.
pub fn Sitting.revealed_taste(self) -> Taste? {
  claim result == (if @portrait is none { none } else { some(@taste) })

  if @portrait is none { none } else { @taste }
}

// If she wants a feature by itself, no strip ever rules out the level that she wants.
pub proof fn wanted_level_stays_open(played: Sitting, at: Int, feature: Feature) {
  require 0 <= at < played.taste.wishes.size and played.taste.wishes[at].liking == :alone(feature)
  claim open_levels.is_open(played.strips, feature, played.taste.ideal.level(feature))

  prove every judged in played.strips {
    not open_levels.is_ruled_out(judged, feature, played.taste.ideal.level(feature))
  } by {
    spares_wanted_level(played.taste, at, feature, judged)
  }
}

proof fn spares_wanted_level(wanted: Taste, at: Int, feature: Feature, judged: Strip) {
  require wanted.is_sound() and judged.follows(wanted)
  require 0 <= at < wanted.wishes.size and wanted.wishes[at].liking == :alone(feature)
  claim not open_levels.is_ruled_out(judged, feature, wanted.ideal.level(feature))

  if judged.request.question is :levels(tested, _) and tested == feature {
    spec chosen = judged.request.face(judged.circled)
    spec ideal = wanted.ideal.level(feature)
    prove every place: Place {
      to_chosen = (chosen.level(feature) - ideal).abs()
      to_other = (judged.request.face(place).level(feature) - ideal).abs()
      to_chosen < to_other or (to_chosen == to_other and judged.circled <= place)
    } by {
      taste.one_wish_decides(wanted, at, chosen, judged.request.face(place))
      taste.nearer_is_better(
        wanted,
        feature,
        wanted.wishes[at].weight,
        judged.request.face(place),
        chosen,
      )
    }
  }
}

// What's saved of a sitting. It has only the player's moves, and her circles are worked out afresh,
// so no saved text can break her rules.
import json { Json }
import ./face { Face }
import ./sheet { Setup }
import ./sitting { Mood, Number, Sitting }
import ./strip { Request }

// Other modules can't write these fields, so a move that's been recorded can't be taken back.
pub type Diary {
  pub readonly number: Number,
  pub readonly mood: Mood,
  pub readonly sent: List<Setup> = [],
  pub readonly strips: List<Request> = [],
  pub readonly portrait: Face? = none,
}

pub Diary is Json

pub fn Diary.new(number: Number, mood: Mood) -> Diary { Diary { number, mood } }

// It has every move of the earlier diary, and maybe more. Otherwise a new sitting has begun.
pub fn Diary.continues(self, earlier: Diary) -> Bool {
  @number == earlier.number
    and @mood == earlier.mood
    and @sent.starts_with(earlier.sent)
    and @strips.starts_with(earlier.strips)
    and (earlier.portrait is none or @portrait == earlier.portrait)
}

pub fn Diary.replay(self) -> Sitting {
  claim result.number == @number and result.mood == @mood and result.portrait == @portrait
  claim result.sheets.size == min(@sent.size, @mood.film)
  claim every i in 0..result.sheets.size { result.has_shot(i, @sent[i]) }
  claim result.strips.size == min(@strips.size, 6)
  claim every i in 0..result.strips.size { result.has_answered(i, @strips[i]) }

  var replayed = Sitting(@number, @mood)
  for done, setup in @sent {
    invariant replayed.number == @number and replayed.mood == @mood and replayed.portrait is none
    invariant replayed.sheets.size == min(done, @mood.film)
    invariant every i in 0..replayed.sheets.size { replayed.has_shot(i, @sent[i]) }

    replayed.send(setup)
  }

  // Neither a sheet nor a strip depends on the other, so their order isn't kept.
  for request in @strips { replayed.send_strip(request) }
  if @portrait is some(pose) { replayed.take_portrait(pose) }
  replayed
}

// A replay sends every sheet before it takes the portrait, so a late sheet mustn't be written down.
pub fn Diary.record_sheet(edit self, setup: Setup) {
  spec before = (old self).replay()
  claim @continues(old self)
  claim @replay().continues(before) and @replay().portrait == before.portrait
  claim @replay().strips.size == before.strips.size
  claim if before.portrait is none and before.sheets.size < before.mood.film {
    @replay().sheets.size == before.sheets.size + 1
      and every frame in @replay().sheets[before.sheets.size].frames { setup.allows(frame.face) }
  } else {
    identical(self, old self)
  }

  if @replay().can_send() { @sent.push(setup) }
}

// A strip that's refused isn't written down, and so spends nothing.
pub fn Diary.record_strip(edit self, request: Request) {
  spec before = (old self).replay()
  claim @continues(old self)
  claim @replay().continues(before) and @replay().portrait == before.portrait
  claim @replay().sheets.size == before.sheets.size
  claim if before.portrait is none
      and before.strips.size < 6
      and request.question.is_fair(before.sheets) {
    @replay().strips.size == before.strips.size + 1
      and @replay().strips[before.strips.size].request == request
  } else {
    identical(self, old self)
  }

  played = @replay()
  if played.can_send_strip() and request.question.refusal(played.sheets) is none {
    @strips.push(request)
  }
}

pub fn Diary.record_portrait(edit self, pose: Face) {
  spec before = (old self).replay()
  claim @continues(old self)
  claim @replay().continues(before) and @replay().sheets.size == before.sheets.size
  claim @replay().strips.size == before.strips.size
  claim @replay().portrait == (before.portrait else pose)

  if @portrait is none { @portrait = pose }
}

// What's saved of a sitting. It has only the player's moves, and her circles are worked out afresh,
// so no saved text can break her rules.
import json { Json }
import ./face { Face }
import ./sheet { Setup }
import ./sitting { Mood, Number, Sitting }

pub data Diary { number: Number, mood: Mood, sent: List<Setup> = [], portrait: Face? = none }
pub Diary is Json

pub fn Diary.replay(self) -> Sitting {
  var replayed = Sitting(@number, @mood)
  for setup in @sent { replayed.send(setup) }
  if @portrait is some(pose) { replayed.take_portrait(pose) }
  replayed
}

// A replay sends every sheet before it takes the portrait, so a late sheet mustn't be written down.
pub fn Diary.record_sheet(edit self, setup: Setup) {
  if @replay().can_send() { @sent.push(setup) }
}

pub fn Diary.record_portrait(edit self, pose: Face) {
  if @portrait is none { @portrait = pose }
}

// Whether starting another sitting would throw work away.
pub fn Diary.is_under_way(self) -> Bool { @portrait is none and not @sent.is_empty() }

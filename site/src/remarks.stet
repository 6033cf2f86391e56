// What the photographer says. She never gives away more than her circles do.
import ./rules/average
import ./rules/face { Face, Feature, posed }
import ./rules/sheet { Sheet }
import ./rules/strip { Strip }
import ./rules/taste { Percent }

// Her words, and the face that she makes.
pub data Remark { text: Text, face: Face }

pub const greeting = Remark {
  text: "I can’t describe it, darling, but I’ll know it when I see it. Jiggle that face and send me a sheet. I’ll circle the best six.",
  face: posed([(:brow_height, 7), (:eyes, -4), (:smirk, 5), (:smile, 2), (:tilt, -3)]),
}

pub const waiting = Remark {
  text: "Another sheet? Go on, then. These don’t count until I’ve seen them.",
  face: posed([(:brow_height, 4), (:eyes, -5), (:gaze, -8), (:lips, -3)]),
}

pub const awaiting_strip = Remark {
  text: "A direct question? How vulgar. Send it, and I’ll circle one.",
  face: posed([(:brow_height, 6), (:eyes, -5), (:smirk, -4), (:lips, -3)]),
}

pub const judging = Remark {
  text: "Hush. I’m looking.",
  face: posed([(:brow_slant, -8), (:brow_height, -4), (:eyes, -5), (:lips, -8), (:tilt, 4)]),
}

const complaints: [Str] = [
  "These six. Don’t ask me why. If I knew why, I wouldn’t need you.",
  "No, no, no… ah. These are the least dreadful.",
  "There is a certain something in these. I couldn’t tell you what.",
  "I have photographed duchesses who were less trouble. These.",
  "These six. And no, I haven’t changed my mind. I never do.",
  "One can’t explain art. One circles it.",
  "These. Surely it’s obvious by now?",
  "My pencil is down to a stub. These, and that is all.",
]

const shrug = posed([(:brow_height, 8), (:eyes, -6), (:smile, -5), (:gaze, 6)])

pub fn about_sheet(judged: Sheet, index: Int) -> Remark {
  if not Feature.all.any(feature => average.varies(judged, feature)) {
    return Remark {
      text: "This is one face, twenty-four times. I circled the first six.",
      face: shrug,
    }
  }

  if judged.circled_numbers() == [1, 2, 3, 4, 5, 6] {
    return Remark {
      text: "The first six. Perhaps it’s all the same to me, darling, or perhaps that’s luck.",
      face: shrug,
    }
  }

  side = if index % 2 == 0 { 5 } else { -5 }
  Remark {
    text: complaints[index % complaints.size],
    face: posed([(:brow_slant, -3), (:brow_height, 5), (:eyes, -3), (:smirk, side), (:tilt, side)]),
  }
}

pub fn about_strip(judged: Strip) -> Remark {
  if judged.request.question is :levels(_, _) and judged.circled == 0 {
    return Remark { text: "The first. Or perhaps it’s all the same to me, darling.", face: shrug }
  }

  Remark {
    text: "The {["first", "second", "third", "fourth"][judged.circled]}, if I must choose.",
    face: posed([(:brow_slant, -3), (:brow_height, 5), (:eyes, -3), (:smirk, 5), (:tilt, 5)]),
  }
}

pub fn about_portrait(grade: Percent) -> Remark {
  match grade {
    100 => Remark {
      text: "That’s it. That is exactly it. Nobody move, I may weep.",
      face: posed([
        (:smile, 10), (:lips, 7), (:eyes, 7), (:brow_height, 8), (:brow_slant, 7), (:blush, 9),
      ]),
    }
    90..=99 => Remark {
      text: "Oh, darling. Within a whisker. It’s going in the window.",
      face: posed([(:smile, 8), (:lips, 3), (:brow_slant, 5), (:blush, 5), (:tilt, 4)]),
    }
    70..=89 => Remark {
      text: "Now that is nearly a photograph. Something is still missing.",
      face: posed([(:smile, 4), (:smirk, 6), (:brow_height, 5), (:eyes, -2)]),
    }
    35..=69 => Remark {
      text: "It would do for a passport.",
      face: posed([(:smile, -2), (:lips, -6), (:eyes, -6), (:gaze, 8)]),
    }
    else => Remark {
      text: "Did you look at my circles at all?",
      face: posed([(:smile, -9), (:brow_slant, -9), (:brow_height, -5), (:lips, 3)]),
    }
  }
}

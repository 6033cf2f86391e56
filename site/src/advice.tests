import ./rules/face { posed }
import ./rules/sitting { Sitting }

// In sitting 42 she likes raised brows only with a smirk to the right.
test "the tip doesn't take half of a printed pair for a feature that she likes alone" {
  var played = Sitting(42, :patient), setup = Setup {}
  setup.jiggles[Int(Feature.brow_height)] = 10
  setup.jiggles[Int(Feature.smirk)] = 10
  for _ in 0..3 { played.send(setup) }

  // With the brows held up, the smirk shows clearly in its own average too.
  setup.pose = posed([(:brow_height, 6)])
  setup.jiggles[Int(Feature.brow_height)] = 0
  for _ in 0..3 { played.send(setup) }
  printed = print.develop(played.sheets, [], 2)
  expect printed.is_paired(:smirk) and average.reading(played.sheets, :smirk)?.confidence == :clear

  everything = Setup { jiggles: [10; 9] }
  expect tip(played.sheets, printed, everything, :patient).starts_with("To fine-tune")
}

// The tip that's due for the print's pairs, once no other tip is.
fn tip_for_pairs(printed: Print) -> Text {
  unsettled = printed.pairs.filter(found => found.may_be_reversed())
  strongest = unsettled.max_by(found => found.strength)?.pair
    else return "To fine-tune, hold the pairs still in their best corner, and jiggle the rest around the print."
  "{strongest.first.label} and {strongest.second.label} go together, but it may be the other way round. Pose both at 0, and keep them swinging both ways."
}

test "fine-tuning waits for every printed pair to settle, and the other tips come first" {
  (number, mood) = (each(1..=40), each(Mood.all))
  var played = Sitting(number, mood)
  while played.can_send() {
    played.send(Setup { jiggles: [10; 9] })
    printed = print.develop(played.sheets, [], 2)
    given = tip(played.sheets, printed, Setup {}, mood)
    if not played.can_send() {
      expect given.starts_with("That’s all the film.")
    } else if printed.pairs.size < mood.pairs {
      expect given.starts_with("A pair is still hiding.")
    } else {
      expect given == tip_for_pairs(printed)
    }
  }
}

// The stronger pair has 16 of 28 against 4 of 18, and the weaker 13 of 29 against 10 of 31.
test "the tip passes over a stronger pair that's settled" {
  var played = Sitting(379, :patient)
  for _ in 0..5 { played.send(Setup { jiggles: [10; 9] }) }
  printed = print.develop(played.sheets, [], 2)
  expect printed.pairs.map(found => found.pair.first) == [:brow_slant, :brow_height]
  expect tip(played.sheets, printed, Setup {}, :patient)
    .starts_with("Brow height and Head tilt go together, but")
}

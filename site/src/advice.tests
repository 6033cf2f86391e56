import ./rules/face { posed }
import ./rules/sitting { Sitting }

// In sitting 42 she likes raised brows only with a smirk to the right.
test "the tip doesn't take half of a printed pair for a feature that she likes alone" {
  var played = Sitting(42, :patient), setup = Setup {}
  setup.jiggles[Int(Feature.brow_height)] = 10
  setup.jiggles[Int(Feature.smirk)] = 10
  for _ in 0..3 { played.send(setup) }

  // With the brows held up, the smirk shows clearly in its own average too.
  setup.pose = posed([(:brow_height, 6)])
  setup.jiggles[Int(Feature.brow_height)] = 0
  for _ in 0..3 { played.send(setup) }
  printed = print.develop(played.sheets, 2)
  expect printed.is_paired(:smirk) and average.reading(played.sheets, :smirk)?.confidence == :clear

  everything = Setup { jiggles: [10; 9] }
  expect tip(played.sheets, printed, everything, :patient).starts_with("To fine-tune")
}

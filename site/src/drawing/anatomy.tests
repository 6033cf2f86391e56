import ../rules/face { Level, posed }

fn showing(feature: Feature, level: Level) -> Expression { Expression(posed([(feature, level)])) }

test "each feature moves the way that its words say" {
  rest = Expression(Face {})
  expect showing(:brow_height, 5).brow(1.0)[8].y < rest.brow(1.0)[8].y
  expect showing(:eyes, 5).eye(1.0).upper[8].y < rest.eye(1.0).upper[8].y
  expect showing(:gaze, -5).pupil(1.0).x < rest.pupil(1.0).x
  expect showing(:lips, 5).mouth().lower[8].y > rest.mouth().lower[8].y
  expect showing(:lips, -5).mouth().lower[16].x < rest.mouth().lower[16].x
  expect Point { x: 0.0, y: -60.0 }.turned(showing(:tilt, 5).tilt_angle(), neck).x > 0.0

  // Stern brows dip at the nose, a smile lifts both corners, and a smirk lifts the one on its side.
  stern = showing(:brow_slant, -5).brow(-1.0)
  expect stern[0].y > stern[16].y
  smile = showing(:smile, 5).mouth().upper
  expect smile[0].y == smile[16].y and smile[0].y < smile[8].y
  smirk = showing(:smirk, 5).mouth().upper
  expect smirk[16].y < smirk[0].y
}

test "the mouth stays above the chin" (shown: Face) {
  expression = Expression(shown)
  chin = expression.head().map(point => point.y).max() else panic("a head has points")
  expect expression.mouth().outline().all(point => point.y < chin - 5.0)
}

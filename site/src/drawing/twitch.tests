import ../rules/face { Feature }

test "the preview stays within the levels that a sheet can have" (setup: Setup, slot: u8, ms: u16) {
  shown = at_time(setup, slot, F64(ms))
  for feature in Feature.all {
    strayed = (10.0 * shown.value(feature) - F64(setup.pose.level(feature))).abs()
    expect strayed <= F64(setup.jiggle(feature)) + 0.000001
  }
}

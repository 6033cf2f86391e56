test "only the latest is being judged, and only while she's circling" {
  (sent, is_circling) = (each(0..=8), each(true, false))
  progress = Progress { sent, is_circling, can_send: true }
  for index in 0..=sent {
    expect progress.is_being_judged(index) == (is_circling and index == sent - 1)
  }

  expect progress.judged() == (if is_circling and sent > 0 { sent - 1 } else { sent })
}

test "the preview comes after the last one sent, until no more can be sent" {
  expect Progress { sent: 0, is_circling: false, can_send: true }.indexes() == [0]
  expect Progress { sent: 2, is_circling: true, can_send: true }.indexes() == [0, 1, 2]
  expect Progress { sent: 2, is_circling: false, can_send: false }.indexes() == [0, 1]
  expect Progress { sent: 0, is_circling: false, can_send: false }.indexes() == []
}

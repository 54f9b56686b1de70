test "a full inbox drops and counts a datagram, and has room again once it's emptied" {
  parsed = datagram.parse("BCC1 a v1 1 0 idle@5")
  var inbox = Waiting()
  for _ in 0..=max_waiting { inbox.add(parsed) }
  expect inbox.take_batch().size == max_waiting

  inbox.add(parsed)
  expect inbox.take_batch().size == 1
  expect inbox.counts() == Counts { received: max_waiting + 2, dropped: 1 }
}

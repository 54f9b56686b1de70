const start = Moment.epoch()

// Each checkpoint's code is its sequence number.
fn numbered(first: u8, count: u8 = 1, session: u32 = 1) -> Datagram {
  checkpoints = List.filled_by(count, i => Checkpoint { code: u16(first + i), at: 0 })
  Datagram { board: "b", firmware: "f", session, sequence: first, body: :checkpoints(checkpoints) }
}

fn heartbeat(next: u8) -> Datagram { Datagram { ..numbered(next), body: :idle(0) } }

fn shown(events: [Event]) -> Text {
  words: List<Text> = events.map(event => match event {
    :checkpoint(_, checkpoint) => "{checkpoint.code}"
    :idle(_) => "idle"
    :gap(_) => "gap"
    :new_session(_) => "new"
  })

  words.join(" ")
}

test "a missing datagram is a gap after two seconds, and is no use after that" {
  var sequencer = Sequencer(1)
  expect shown(sequencer.receive(numbered(0), start)) == "0"
  expect shown(sequencer.receive(numbered(2), start)) == ""
  expect shown(sequencer.receive(numbered(3), start + 1s)) == ""
  expect shown(sequencer.receive(numbered(5), start + 1s)) == ""
  expect shown(sequencer.release(start + 1999ms)) == ""
  expect shown(sequencer.release(start + 2s)) == "gap 2 3"
  expect sequencer.due() == start + 3s
  expect shown(sequencer.receive(numbered(1), start + 2s)) == ""
  expect shown(sequencer.receive(numbered(4), start + 2s)) == "4 5"
  expect sequencer.gaps == 1 and sequencer.stale == 1 and sequencer.due() is none
}

test "a heartbeat shows that the last datagram was lost" {
  var sequencer = Sequencer(1)
  expect shown(sequencer.receive(heartbeat(0), start)) == "idle"
  expect shown(sequencer.receive(heartbeat(3), start)) == ""
  expect shown(sequencer.release(start + 2s)) == "gap idle"
  expect shown(sequencer.receive(heartbeat(0), start + 2s)) == ""
}

test "only so many datagrams wait for a missing one" {
  var sequencer = Sequencer(1)
  for first in 1..=max_held {
    expect sequencer.receive(numbered(u8(first)), start).is_empty()
  }

  expect shown(sequencer.receive(numbered(max_held + 1), start)).starts_with("gap 1 2 3")
  expect sequencer.due() is none
}

test "a new session starts from 0 after two seconds, and the old one is ignored for a minute" {
  var sequencer = Sequencer(1)
  _ = sequencer.receive(numbered(1), start)
  expect shown(sequencer.receive(numbered(0, session: 9), start)) == ""
  expect shown(sequencer.release(start + 1999ms)) == ""
  expect shown(sequencer.release(start + 2s)) == "gap 1 new 0"
  expect shown(sequencer.receive(numbered(2), start + 61s)) == "" and sequencer.due() is none
  expect shown(sequencer.receive(numbered(3), start + 62s)) == ""
  expect shown(sequencer.release(start + 64s)) == "new gap 3"
}

test "only so many datagrams of a new session wait for the old one" {
  var sequencer = Sequencer(1)
  for first in 0..max_held {
    expect sequencer.receive(numbered(u8(first), session: 9), start).is_empty()
  }

  expect shown(sequencer.receive(numbered(max_held, session: 9), start)).starts_with("new 0 1 2")
  expect sequencer.due() is none and sequencer.gaps == 0
}

type Small = u8 where it < 12

test "in any order and with any overlap, each checkpoint comes once and each loss is a gap" (
  arrivals: List<(Small, Small)>,
) {
  var sequencer = Sequencer(1), events = List<Event>(), has_arrived = [false; 16]
  for (first, size) in arrivals {
    count = 1 + size % 3
    events += sequencer.receive(numbered(first, count), start)
    for number in first..first + count { has_arrived[number] = true }
  }

  var expected = List<Text>()
  for number, arrived in has_arrived {
    if arrived and number > 0 and not has_arrived[number - 1] { expected.push("gap") }
    if arrived { expected.push("{number}") }
  }

  expect shown(events + sequencer.release(start + 2s)) == expected.join(" ")
}

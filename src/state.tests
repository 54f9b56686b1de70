// These tests follow one board's datagrams all the way to its saved boots.
import ./helpers

const start = Moment.epoch()

data Arrival { ms: Int, datagram: Datagram }

pub fn empty_state() -> State { State {} }

fn arrival(ms: Int, text: Str) -> Arrival {
  Arrival { ms, datagram: datagram.parse("BCC1 b {text}") else panic("bad datagram") }
}

// Does what the collector would, and then waits until no datagram is held any longer.
fn collect(arrivals: [Arrival]) -> State {
  lab = helpers.lab()
  var state = State {}, now = start
  for next in arrivals.sorted_by(it => it.ms) {
    now = start + Duration.from_ms(next.ms)
    wait_until(edit state, lab, now)
    expect state.receive(next.datagram, lab, now)
  }

  wait_until(edit state, lab, now + 2s)
  state
}

// Gives up on each missing datagram as soon as it's overdue.
fn wait_until(edit state: State, lab: Lab, now: Moment) {
  while state.boards.get("b") is some(board) and board.sequencer.due() is some(due) and due <= now {
    state.release("b", lab, due)
  }
}

fn boots_of(state: State) -> List<Boot> {
  (state.latest_boots("b", Int.max_value(), 1000) else []).reversed()
}

fn shown(arrivals: [Arrival]) -> Text {
  boots_of(collect(arrivals))
    .map(boot => "{helpers.shown(boot.steps)}: {boot.outcome.name}")
    .join(", ")
}

test "a hang is seen even if the next session overtakes the heartbeat that shows it" {
  arrivals = [
    arrival(0, "v 1 0 01@0 10@10"),
    arrival(each(500, 1001, 2999), "v 1 2 idle@70000"),
    arrival(1000, "v 2 0 01@0"),
  ]
  expect shown(arrivals) == "01 10 gap: hung, gap 01: booting"
}

test "a boot is complete even if the next session overtakes its success" {
  arrivals = [arrival(0, "v 1 0 01@0"), arrival(1, "v 2 0 idle@0"), arrival(2, "v 1 1 A0@9")]
  expect shown(arrivals) == "01 A0: succeeded"
}

test "if two sessions are first heard in the wrong order, what that loses is a gap" {
  arrivals = [
    arrival(0, "v 2 0 01@0"),
    arrival(1, "v 1 0 idle@0"),
    arrival(5000, "v 2 1 10@5000"),
    arrival(63_000, "v 2 2 A0@63000 01@63001 10@63002 A0@63003"),
  ]
  expect shown(arrivals) == "01 gap: unknown, gap A0: succeeded, 01 10 A0: succeeded"
}

// What the next datagram has. A heartbeat has no codes.
table Content | codes: Str {
  heartbeat   | ""
  start       | "01"
  stages      | "10 20"
  swapped     | "20 10"
  declaration | "2F"
  success     | "A0"
  ignored     | "E5"
  whole_boot  | "01 10 A0"
  two_passes  | "01 2F 01 20 A0"
}

// What happens before it's sent.
type Prelude = nothing | pause | long_pause | adapter_restart | flash

// The network delays a datagram by less than the two seconds that it's awaited.
type Delay = Int where 0 <= it < 2000
type Fate = on_time | late(Delay) | twice(Delay, Delay) | lost

data Sending { prelude: Prelude?, content: Content, fate: Fate }
type Story = List<Sending> where it.size <= 40

// Plays an adapter that sends a datagram every 300 ms, and whose own clock runs forward.
fn transmit(story: [Sending]) -> List<Arrival> {
  var arrivals = List<Arrival>(), firmware = 1, session = 1, sequence = 0, clock = 0

  // Nothing else tells which of two sessions is the later, so they're first heard in order.
  var earliest = 0
  for index, sending in story {
    match sending.prelude else :nothing {
      :nothing => {}
      :pause => clock += 30_000
      :long_pause => clock += 60_000
      :flash => firmware = 3 - firmware
      :adapter_restart => {
        heard = arrivals.filter(it => it.datagram.session == session).map(it => it.ms)
        earliest = heard.min() else earliest
        session += 1
        sequence = 0
        clock = 0
      }
    }

    var text = "v{firmware} {session} {sequence}"
    if sending.content is :heartbeat { text.add(" idle@{clock}") }
    for code in sending.content.codes.words() {
      clock += 1
      sequence += 1
      text.add(" {code}@{clock}")
    }

    delays: List<Int> = match sending.fate {
      :on_time => [0]
      :late(delay) => [delay]
      :twice(first, second) => [first, second]
      :lost => []
    }

    for delay in delays {
      arrivals.push(arrival(max(earliest, 300 * index + delay), text))
    }
  }

  arrivals
}

fn boots_from(story: [Sending]) -> List<Boot> {
  boots_of(collect(transmit(story))).map(boot => Boot { ..boot, began: start })
}

test "datagrams that come twice or a little late change no boot" (story: Story) {
  punctual =
    story.map(it => Sending { ..it, fate: if it.fate is :lost { :lost } else { :on_time } })
  expect boots_from(story) == boots_from(punctual)
}

// Only such a boot is learned from, or is said to have skipped a code.
test "a boot with no gap is just as it would have been if nothing had been lost" (story: Story) {
  // The last heartbeat shows any loss at the end.
  lossy = story + [Sending { prelude: none, content: :heartbeat, fate: :on_time }]
  whole = boots_from(lossy.map(it => Sending { ..it, fate: :on_time }))
    .map(boot => (boot.firmware, boot.steps.filter(step => step is not :gap), boot.outcome))
  for boot in boots_from(lossy) {
    if not boot.steps.has(:gap) { expect whole.has((boot.firmware, boot.steps, boot.outcome)) }
  }
}

test "a saved model has learned from its own firmware's boots, and no others" (story: Story) {
  state = collect(transmit(story))
  for firmware in state.firmwares.all().keys() {
    var expected = Models { whole: Model(), later: Model() }
    for boot in boots_of(state).filter(boot => boot.firmware == firmware) {
      expected.whole.learn(boot)
      expected.later.learn_later_passes(boot)
    }

    expect state.both_models(firmware) == expected
  }
}

test "once there's no room for another firmware, the known ones are still collected" {
  var state = collect([arrival(0, "v 1 0 01@0")])
  for number in 2..max_firmwares { state.firmwares.insert("{number}", Tally {}) }

  expect state.receive(arrival(0, "last 1 1 01@1").datagram, helpers.lab(), start)
  expect not state.receive(arrival(0, "extra 1 2 01@2").datagram, helpers.lab(), start)
  expect state.receive(arrival(0, "v 1 3 01@3").datagram, helpers.lab(), start)
}

import ./helpers
import ./models { Model }
import ./state { empty_state }

const start = Moment.epoch()

type Few = Int where 0 <= it < 8

// A board sends a boot that teaches its firmware a new code, unless it's cut short.
data Lesson { board: Few, firmware: Few, succeeds: Bool, follows_a_loss: Bool }
type Lessons = List<Lesson> where it.size <= 40

fn from_b(text: Str) -> Datagram { datagram.parse("BCC1 b {text}") else panic("bad datagram") }

fn datagrams_of(lessons: [Lesson]) -> List<Datagram> {
  var datagrams = List<Datagram>(), next = [0; 8]
  for index, lesson in lessons {
    if lesson.follows_a_loss { next[lesson.board] += 1 }
    header = "BCC1 b{lesson.board} v{lesson.firmware} 1 {next[lesson.board]}"
    last = if lesson.succeeds { "A0" } else { "10" }
    text = "{header} A0@0 01@0 {(0x100 + index).hex(4)}@0 {last}@0"
    datagrams.push(datagram.parse(text) else panic("bad datagram"))
    next[lesson.board] += 4
  }

  datagrams.sorted_by(it => it.board[..])
}

fn heartbeats_within(state: State, datagrams: Int, boards: [Name]) -> Int {
  arrivals = boards.map(board => Datagram { ..from_b("v 1 0 idle@0"), board })
  arrivals_within(state, Budget { datagrams, models: 0 }, arrivals)
}

fn arrivals_within(state: State, budget: Budget, arrivals: [Datagram]) -> Int {
  turns = arrivals.map(it => Turn { board: it.board, arrival: it })
  budget.turns_that_fit(state, turns, helpers.lab())
}

fn models_rewritten(before: State, after: State) -> Int {
  after.firmwares.all().keys().count(name => after.model(name) != (before.model(name) else Model()))
}

test "the datagrams that a board is holding count toward a change's size, once" {
  var state = empty_state()
  for sequence in 1..=5 {
    expect state.receive(from_b("v 1 {sequence} 01@1"), helpers.lab(), start)
  }

  expect heartbeats_within(state, 6, ["a", "b"]) == 1
  expect heartbeats_within(state, 8, ["a", "b", "b", "c"]) == 3
  expect heartbeats_within(state, 9, ["a", "b", "b", "c"]) == 4
  expect heartbeats_within(state, 2, ["b", "c"]) == 1
}

test "a firmware counts toward a change's size once, and only for a success" {
  texts = ["v1 1 0 A0@1", "v2 1 1 01@1", "v1 1 2 A0@1", "v3 1 3 A0@1", "v4 1 4 01@1 A0@1"]
  arrivals = texts.map(text => from_b(text))
  expect arrivals_within(empty_state(), Budget { datagrams: 250, models: 2 }, arrivals) == 4
}

test "a change only rewrites a few models, even if it's a single turn" (lessons: Lessons) {
  boards = each(1, 8)
  lab = helpers.lab()
  budget = Budget { datagrams: 250, models: 2 }
  var state = empty_state()
  var waiting = datagrams_of(lessons.map(it => Lesson { ..it, board: it.board % boards }))
  while not waiting.is_empty() {
    count = arrivals_within(state, budget, waiting)
    before = copy state
    for received in waiting[..count] {
      held = state.boards.get(received.board)?.sequencer.held_datagrams() else []
      others = Set.of(held.map(it => it.firmware).filter(name => name != received.firmware))
      expect state.receive(received, lab, start) == (others.size < 4)
    }

    expect models_rewritten(before, state) <= if count == 1 { 4 } else { 2 }
    waiting.remove_range(0, count)
  }

  while not state.overdue_boards(start + 2s).is_empty() {
    overdue = state.overdue_boards(start + 2s)
    count = budget.turns_that_fit(state, overdue.map(board => Turn { board, arrival: none }), lab)
    before = copy state
    for name in overdue[..count] { state.release(name, lab, start + 2s) }
    expect models_rewritten(before, state) <= if count == 1 { 4 } else { 2 }
  }
}

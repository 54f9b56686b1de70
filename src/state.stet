// The stored data, and the changes that datagrams make to it.
import server/saved_state
import server/store
import ./boots { Boot }
import ./datagram { Datagram }
import ./divider { Divider, Lab }
import ./sequencer { Event, Sequencer }
import ./terms { Name }

const max_boards = 10_000

pub data Board { firmware: Name, last_heard: Moment, sequencer: Sequencer, divider: Divider }

data BoardIndexes { due: store.Index<Moment> }

BoardIndexes is store.Indexes<Name, Board> {
  fn add_keys(edit self, _name: Name, board: Board) {
    if board.sequencer.due() is some(due) { @due.add(due) }
  }
}

// A board's name, and the boot's number.
pub type BootId = (Name, Int)

pub type State {
  pub readonly boards: store.Table<Name, Board, store.InMemory, BoardIndexes> = store.Table(),
  // The boots that have ended. A board's open one is in its divider.
  pub readonly boots: store.Table<BootId, Boot, store.OnDisk> = store.Table(),
}

pub State is store.Tables

pub const database = saved_state.Database<State>.new()

pub State is saved_state.Stored {
  fn rules(before: State, after: State, edit tx: saved_state.Tx) {
    boots_are_fixed = after.boots.all_old_rows(before.boots, _ => false)
    tx.guard_rule("a boot that has ended is never changed or removed", boots_are_fixed)
  }
}

// Returns false if there's no room for another board.
pub fn State.receive(edit self, received: Datagram, lab: Lab, now: Moment) -> Bool {
  if @boards.size() >= max_boards and not @boards.has(received.board) { return false }

  var board = @boards.get(received.board) else Board {
    firmware: received.firmware,
    last_heard: now,
    sequencer: Sequencer(received.session),
    divider: Divider(),
  }

  board.firmware = received.firmware
  board.last_heard = now
  events = board.sequencer.receive(received, now)
  @advance(received.board, board, events, lab, now)
  true
}

// The boards that have waited long enough for a missing datagram.
pub fn State.overdue_boards(self, now: Moment) -> List<Name> {
  @boards.all_by(it => it.due).through(now).keys()
}

pub fn State.release(edit self, name: Name, lab: Lab, now: Moment) {
  var board = @boards.get(name) else panic("a board is never removed")
  events = board.sequencer.release(now)
  @advance(name, board, events, lab, now)
}

fn State.advance(edit self, name: Name, take board: Board, events: [Event], lab: Lab, now: Moment) {
  for event in events {
    for boot in board.divider.apply(event, lab, now) { @boots.insert((name, boot.number), boot) }
  }

  @boards.put(name, board)
}

// A board's boots, from number `last` backward, including the open one.
pub fn State.latest_boots(self, name: Name, last: Int, count: Size) -> List<Boot>? {
  var found = List<Boot>()
  open = (try @boards.get(name)).divider.current()
  if open is some(boot) and boot.number <= last { found.push(boot) }

  found += @boots.all().under(name).through((name, last)).reversed().limit(count).values()
  found.truncate(count)
  found
}

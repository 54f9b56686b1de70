// The stored data, and the changes that datagrams make to it.
import server/saved_state
import server/store
import ./datagram { Datagram }
import ./terms { Name }

const max_boards = 10_000

pub data Board { firmware: Name, last_heard: Moment }

pub type State { pub readonly boards: store.Table<Name, Board> = store.Table() }

pub State is store.Tables

pub const database = saved_state.Database<State>.new()

pub State is saved_state.Stored {
  fn rules(_before: State, _after: State, edit _tx: saved_state.Tx) {}
}

// Returns false if there's no room for another board.
pub fn State.receive(edit self, received: Datagram, now: Moment) -> Bool {
  if @boards.size() >= max_boards and not @boards.has(received.board) { return false }
  @boards.put(received.board, Board { firmware: received.firmware, last_heard: now })
  true
}

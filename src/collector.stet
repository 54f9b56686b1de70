// Receives datagrams and saves them. Those are two tasks with an inbox between them, so that the
// socket is still read while the disk is slow. Whatever is dropped here later shows as a gap, just
// as if the network had lost it.
import net
import tasks
import server/rules
import server/store
import ./budgets { Budget, Turn }
import ./datagram { Datagram }
import ./divider { Lab }
import ./state { database }

const save_interval = 1s
const max_waiting = 100_000
const max_udp_size = 65_536

// The store limits a change to 64 MiB, and limits its keys too. One datagram can end hundreds of
// boots, each with a key in several indexes, and one firmware's models can take 12 MB.
const budget = Budget { datagrams: 125, models: 2 }

// Counts of datagrams since the collector started.
pub data Counts { received: Int = 0, saved: Int = 0, malformed: Int = 0, dropped: Int = 0 }

pub type Waiting { datagrams: List<Datagram> = [], totals: Counts = Counts {} }

pub shared port Inbox = Waiting { add, take_batch, count_batch, counts }

pub fn Waiting.new() -> Waiting { Waiting {} }

fn Waiting.add(edit self, take parsed: Datagram?) {
  @totals.received += 1
  match take parsed {
    none => @totals.malformed += 1
    some(_) if @datagrams.size >= max_waiting => @totals.dropped += 1
    some(received) => @datagrams.push(received)
  }
}

fn Waiting.take_batch(edit self) -> List<Datagram> { replace(edit @datagrams, []) }

fn Waiting.count_batch(edit self, saved: Int, dropped: Int) {
  @totals.saved += saved
  @totals.dropped += dropped
}

fn Waiting.counts(self) -> Counts { @totals }

// Learns from the later passes that an earlier version saved. This has to finish before `run`
// begins, since a new boot would make its firmware look up to date.
pub fn catch_up() {
  for firmware in store.read_state(database.state(), state => state.firmwares_behind()) {
    database.change(rules.no_caller(), (state, _) => state.catch_up(firmware))
  }
}

// Collects until it's canceled, and then saves what it has received.
pub fn run(socket: net.Socket, lab: Lab) {
  tasks.all(
    () => receive(socket),
    () => {
      while tasks.sleep(save_interval) is :woke {
        // Whatever had arrived by this time is saved before anything is given up for lost.
        now = Clock.now()
        save_waiting(lab)
        release_overdue(lab, now)
      }
    },
  )
  save_waiting(lab)
}

fn receive(socket: net.Socket) {
  var bytes = List<u8>()
  loop {
    bytes.clear()
    match Udp.receive(socket, edit bytes, max_udp_size) {
      :ok(_, _) => Inbox.add(datagram.parse(bytes))
      :refused | :timed_out => {}
      :canceled => return
      :closed | :malformed => {
        Log.line("the UDP socket failed")
        tasks.quit(1)
      }
    }
  }
}

fn save_waiting(lab: Lab) {
  var waiting = Inbox.take_batch()

  // Each change then rewrites only a few boards' rows.
  waiting.sort_by(received => received.board[..])
  turns = waiting.map(received => Turn { board: received.board, arrival: received })
  var done = 0
  while done < waiting.size {
    count = budget.turns_that_fit(database.state(), turns[done..], lab)
    batch = waiting[done..done + count]
    saved = tasks.uncanceled(30s, () => save(batch, lab)) catch e {
      Log.line("couldn't save {batch.size} datagrams: {e}")
      0
    }

    Inbox.count_batch(saved, batch.size - saved)
    done += count
  }
}

// Returns how many of the datagrams there was room for.
fn save(batch: [Datagram], lab: Lab) -> Int {
  database.change(rules.no_caller(), (state, tx) => {
    var saved = 0
    for received in batch {
      if state.receive(received, lab, tx.now) { saved += 1 }
    }

    saved
  })
}

// A board that can't be saved is tried again next time, and doesn't hold up the later batches.
fn release_overdue(lab: Lab, now: Moment) {
  overdue = database.state().overdue_boards(now).map(board => Turn { board, arrival: none })
  var done = 0
  while done < overdue.size {
    count = budget.turns_that_fit(database.state(), overdue[done..], lab)
    database.change(rules.no_caller(), (state, _) => {
      for turn in overdue[done..done + count] { state.release(turn.board, lab, now) }
    }) catch e {
      Log.line("couldn't save gaps yet: {e}")
    }

    done += count
  }
}

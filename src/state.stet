// The stored data, and the changes that datagrams make to it.
part state/queries, state/upgrade

import server/saved_state
import server/store
import ./boots { codes_of, Boot, Outcome }
import ./datagram { Datagram }
import ./divider { keeps_hang, Divider, Lab }
import ./models { Model, Models }
import ./sequencer { Event, Sequencer }
import ./terms { Code, Name }
import ./windows { Window }

const max_boards = 10_000
const max_firmwares = 100_000

// The store limits a change to 64 MiB, and each of a firmware's two models can take 6 MB on disk
// and more in memory.
const max_held_firmwares = 4

pub data Board { firmware: Name, last_heard: Moment, sequencer: Sequencer, divider: Divider }

data BoardIndexes { due: store.Index<Moment> }

BoardIndexes is store.Indexes<Name, Board> {
  fn add_keys(edit self, _name: Name, board: Board) {
    if board.sequencer.due() is some(due) { @due.add(due) }
  }
}

// A board's name, and the boot's number.
pub type BootId = (Name, Int)

// These all find boots by their firmware first.
data BootIndexes {
  unsuccessful: store.Index<Name>,
  learned: store.Index<(Name, Name)>,  // By board.
  learned_restarts: store.Index<(Name, Int)>,  // The same boots, by their number of restarts.
  with_later_passes: store.Index<(Name, Moment)>,  // Those that restarted, by when they began.
  restarted_successes: store.Index<(Name, Int)>,  // With gaps or not, by their number of restarts.
  successes: store.Index<(Name, Name, Moment)>,  // With gaps or not, by board and when they began.
  // All of them, by outcome, by whether they were learned from, and by when they began.
  outcomes: store.Index<(Name, Text, Bool, Moment)>,
}

BootIndexes is store.Indexes<BootId, Boot> {
  fn add_keys(edit self, id: BootId, boot: Boot) {
    @outcomes.add((boot.firmware, boot.outcome.name, boot.is_complete_success(), boot.began))
    restarts = boot.restarts()
    if boot.is_complete_success() {
      @learned.add((boot.firmware, id.0))
      @learned_restarts.add((boot.firmware, restarts))
      if boot.steps.has(:restart) { @with_later_passes.add((boot.firmware, boot.began)) }
    }

    if boot.outcome is not :succeeded {
      @unsuccessful.add(boot.firmware)
    } else {
      @successes.add((boot.firmware, id.0, boot.began))
      if restarts > 0 { @restarted_successes.add((boot.firmware, restarts)) }
    }
  }
}

// How a firmware's boots have ended. The `learned` ones are the successes that were complete.
pub data Tally {
  succeeded: Int = 0,
  learned: Int = 0,
  hung: Int = 0,
  reset: Int = 0,
  unknown: Int = 0,
}

pub fn Tally.add(edit self, boot: Boot) {
  if boot.is_complete_success() { @learned += 1 }
  match boot.outcome {
    :succeeded => @succeeded += 1
    :hung => @hung += 1
    :reset => @reset += 1
    :unknown => @unknown += 1
    :booting => {}
  }
}

pub type State {
  pub readonly boards: store.Table<Name, Board, store.InMemory, BoardIndexes> = store.Table(),
  // The boots that have ended. A board's open one is in its divider.
  pub readonly boots: store.Table<BootId, Boot, store.OnDisk, BootIndexes> = store.Table(),
  pub readonly firmwares: store.Table<Name, Tally> = store.Table(),
  models: store.Table<Name, Model, store.OnDisk> = store.Table(),
  // A firmware only has one of these once a good boot has had a later pass.
  later_models: store.Table<Name, Model, store.OnDisk> = store.Table(),
}

pub State is store.Tables

pub const database = saved_state.Database<State>.new()

pub State is saved_state.Stored {
  fn rules(before: State, after: State, edit tx: saved_state.Tx) {
    boots_are_fixed = after.boots.all_old_rows(before.boots, _ => false)
    tx.guard_rule("a boot that has ended is never changed or removed", boots_are_fixed)

    proved require if before.has_learned_all() { after.has_learned_all() }
    proved require after.keeps_later_passes_of(before)
    proved require after.keeps_boots_of(before)
  }
}

// Whether each firmware's saved model allows for every complete, successful boot that's saved.
spec fn State.has_learned_all(self) -> Bool {
  every id: BootId {
    if @boots.row(id) is some(boot)
        and boot.outcome is :succeeded
        and not boot.steps.has(:gap)
        and codes_of(boot.steps).size > 0 {
      @models.row(boot.firmware) is some(model) and model.allows_for(boot.steps)
    }
  }
}

pub proof fn a_new_state_has_learned_all() { claim State {}.has_learned_all() }

// Whether the later passes of each newly saved boot are learned, and no older boot's are forgotten.
// That holds from any start, including the data of a version that didn't learn them.
spec fn State.keeps_later_passes_of(self, before: State) -> Bool {
  every id: BootId {
    if before.has_learned_later_passes(id) { @has_learned_later_passes(id) }
  }
}

spec fn State.has_learned_later_passes(self, id: BootId) -> Bool {
  if @boots.row(id) is some(boot)
      and boot.outcome is :succeeded
      and not boot.steps.has(:gap)
      and boot.steps.has(:restart) {
    @later_models.row(boot.firmware) is some(model) and model.allows_for_later_passes(boot)
  }
}

// Whether every boot, open or ended, is still there, with its gaps and its hang.
spec fn State.keeps_boots_of(self, before: State) -> Bool {
  every name: Name, number: Int {
    is_kept(
      before.boot(name, number, before.boards.row(name)?.divider),
      @boot(name, number, @boards.row(name)?.divider),
    )
  }
}

spec fn State.boot(self, name: Name, number: Int, divider: Divider?) -> Boot? {
  if @boots.row((name, number)) is some(ended) { return ended }
  open = try (try divider).current()
  if open.number == number { open } else { none }
}

spec fn is_kept(before: Boot?, after: Boot?) -> Bool {
  if before is some(earlier) {
    after is some(later) and later.continues(earlier) and keeps_hang(earlier, later)
  }
}

// Returns false if there's no room for another board or firmware.
pub fn State.receive(edit self, received: Datagram, lab: Lab, now: Moment) -> Bool {
  if @boards.size() >= max_boards and not @boards.has(received.board) { return false }
  var board = @boards.get(received.board) else Board {
    firmware: received.firmware,
    last_heard: now,
    sequencer: Sequencer(received.session),
    divider: Divider(),
  }

  // All that a board is holding may have to be delivered in one change.
  var in_waiting = board.sequencer.held_firmwares()
  in_waiting.add(received.firmware)
  if in_waiting.size > max_held_firmwares { return false }

  if not @firmwares.has(received.firmware) {
    if @firmwares.size() >= max_firmwares { return false }
    @firmwares.insert(received.firmware, Tally {})
    @models.insert(received.firmware, Model())
  }

  board.firmware = received.firmware
  board.last_heard = now
  events = board.sequencer.receive(received, now)
  @advance(received.board, board, events, lab, now)
  true
}

// The boards that have waited long enough for a missing datagram.
pub fn State.overdue_boards(self, now: Moment) -> List<Name> {
  @boards.all_by(it => it.due).through(now).keys()
}

pub fn State.release(edit self, name: Name, lab: Lab, now: Moment) {
  var board = @boards.get(name) else panic("a board is never removed")
  events = board.sequencer.release(now)
  @advance(name, board, events, lab, now)
}

fn State.advance(edit self, name: Name, take board: Board, events: [Event], lab: Lab, now: Moment) {
  claim if (old self).has_learned_all() { @has_learned_all() }
  claim @keeps_later_passes_of(old self)
  proved require if @boards.row(name) is some(saved) { identical(saved.divider, board.divider) }
  claim @keeps_boots_of(old self)

  for event in events {
    invariant every id: BootId {
      id.0 == name or identical(@boots.row(id), (old self).boots.row(id))
    }

    invariant every number: Int {
      is_kept((old self).boot(name, number, old board.divider), @boot(name, number, board.divider))
    }

    @apply(name, edit board.divider, event, lab, now)
  }

  @boards.put(name, board)
}

fn State.apply(edit self, name: Name, edit divider: Divider, event: Event, lab: Lab, now: Moment) {
  claim if (old self).has_learned_all() { @has_learned_all() }
  claim @keeps_later_passes_of(old self)
  claim every id: BootId {
    id.0 == name or identical(@boots.row(id), (old self).boots.row(id))
  }

  claim every number: Int {
    is_kept((old self).boot(name, number, old divider), @boot(name, number, divider))
  }

  ended = divider.apply(event, lab, now)
  for done, boot in ended {
    invariant every id: BootId {
      identical(@boots.row(id), (old self).boots.row(id))
        or (id.0 == name and done > 0 and (old self).boots.row(id) is none)
    }

    invariant if done > 0 {
      identical(@boots.row((name, ended[0].number)), some(ended[0]))
    }

    @add_boot(name, boot)
  }
}

fn State.add_boot(edit self, board: Name, boot: Boot) {
  claim if (old self).has_learned_all() { @has_learned_all() }
  claim @keeps_later_passes_of(old self)
  claim (old self).boots.row((board, boot.number)) is none
  claim identical(@boots.row((board, boot.number)), some(boot))
  claim @boots.differs_only_at(old @boots, (board, boot.number))

  @boots.insert((board, boot.number), boot)
  edit tally = @firmwares.get_to_edit(boot.firmware) else panic("`receive` added the firmware")
  tally.add(boot)
  if not boot.is_complete_success() { return }

  before = @model(boot.firmware) else panic("`receive` added the firmware")
  var model = copy before
  model.learn(boot)

  // A model is large, and most boots teach it nothing new.
  if model != before { @models.put(boot.firmware, model) }
  if boot.steps.has(:restart) { @learn_later_passes(boot) }
}

fn State.learn_later_passes(edit self, boot: Boot) {
  before = @later_models.get(boot.firmware)
  var model = copy (before else Model())
  model.learn_later_passes(boot)
  if model != before { @later_models.put(boot.firmware, model) }
}

pub fn State.model(self, firmware: Name) -> Model? { @models.get(firmware) }

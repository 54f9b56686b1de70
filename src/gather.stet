// Gathers, counts and ranks what a report shows, from one snapshot of the stored data.
import cores
import error
import tasks
import server/store
import ./boots { Boot }
import ./departures { Judge }
import ./failures { Failures, Group, Share }
import ./loops { Loop, Loops }
import ./models { Model, Models }
import ./rates { Rate }
import ./slowdowns { SlowBoard, Slowdown }
import ./state { State, Tally }
import ./terms { Code, Name }
import ./windows { Window }

pub data NotFound {}

pub fn find_boot(snapshot: Frozen<State>, board: Name, number: Int) -> Boot {
  found = latest_boots(snapshot, board, number, 1)
  found.first_where(boot => boot.number == number) else fail NotFound {}
}

pub fn latest_boots(snapshot: Frozen<State>, board: Name, last: Int, count: Size) -> List<Boot> {
  store.read_state(snapshot, state => state.latest_boots(board, last, count)) else fail NotFound {}
}

pub fn model(snapshot: Frozen<State>, firmware: Name) -> Model {
  store.read_state(snapshot, state => state.model(firmware)) else fail NotFound {}
}

pub fn firmware_tallies(snapshot: Frozen<State>, window: Window) -> Map<Name, Tally> {
  if window == (Window {}) { snapshot.tallies() } else { tallies_within(snapshot, window) }
}

// Leaves out the firmwares that have no boot in the window, not even one that's still booting.
fn tallies_within(snapshot: Frozen<State>, window: Window) -> Map<Name, Tally> {
  open = snapshot.open_boots().filter(it => window.has(it.1.began)).group_by(it => it.1.firmware)
  var tallies = Map<Name, Tally>()
  for firmware in snapshot.firmwares.all().keys() {
    var tally = store.read_state(snapshot, state => state.ended_within(firmware, window))
    for (_, boot) in open.get(firmware) else [] { tally.add(boot) }
    if open.has(firmware) or tally != (Tally {}) { tallies[firmware] = tally }
    let_collector_run()
  }

  tallies
}

// Failures are judged now and not as they happen, so that they gain from all that's been learned.
pub fn failure_groups(
  snapshot: Frozen<State>,
  firmware: Name,
  baseline: Name?,
  window: Window,
) -> List<Group> {
  var found = Failures(judge_for(snapshot, firmware, baseline), window)
  visit_unsuccessful(snapshot, firmware, (board, boot) => found.add(board, boot))
  found.largest_first()
}

pub data GroupDetails {
  group: Group,
  rates: List<Rate>,        // The highest is first.
  unknown: Map<Name, Int>,  // How many unknown boots each board has.
}

// The group that has the example's firmware and departure.
pub fn group_details(
  snapshot: Frozen<State>,
  example: Boot,
  baseline: Name?,
  window: Window,
) -> GroupDetails {
  firmware = example.firmware
  var found = Failures(judge_for(snapshot, firmware, baseline), window)
  departure = found.finding(example)?.departure else fail NotFound {}

  var unknown = Map<Name, Int>()
  visit_unsuccessful(snapshot, firmware, (board, boot) => {
    found.add(board, boot)
    if boot.outcome is :unknown and window.has(boot.began) { unknown.increment(board) }
  })

  group = found.group(departure)
  unranked = board_rates(snapshot, firmware, window, group, found.outside_group(departure))
  GroupDetails { group, rates: rates.highest_first(unranked), unknown }
}

// Leaves out the boards that have no succeeded, hung or reset boot in the window.
fn board_rates(
  snapshot: Frozen<State>,
  firmware: Name,
  window: Window,
  group: Group,
  other_failures: Map<Name, Size>,
) -> List<Rate> {
  var found = List<Rate>()
  for board in snapshot.boards.all().keys() {
    successes = store.read_state(snapshot, state => state.successes_within(firmware, board, window))
    share = group.boards.get(board) else Share {}
    others = successes + (other_failures.get(board) else 0)
    if share.boots + others > 0 { found.push(Rate { board, share, others }) }
    let_collector_run()
  }

  found
}

pub fn reset_loops(snapshot: Frozen<State>, firmware: Name, window: Window) -> List<Loop> {
  if not snapshot.firmwares.has(firmware) { fail NotFound {} }

  var found = Loops(store.read_state(snapshot, state => state.restart_counts(firmware)), window)
  restarts = found.min_restarts()
  visit_pages(
    cursor => store.read_state(
      snapshot,
      state => state.restarted_successes(firmware, restarts, cursor),
    ),
    (board, boot) => found.add(board, boot),
  )
  visit_unsuccessful(snapshot, firmware, (board, boot) => found.add(board, boot))
  found.longest_first()
}

pub fn slower_stages(
  snapshot: Frozen<State>,
  firmware: Name,
  baseline: Name,
) -> Map<Code, List<SlowBoard>> {
  if not snapshot.firmwares.has(firmware) or not snapshot.firmwares.has(baseline) {
    fail NotFound {}
  }

  var compared = Map<Name, List<Slowdown>>()
  for board in snapshot.boards.all().keys() {
    (earlier, later) = store.read_state(
      snapshot,
      state => state.samples(board, firmware, baseline, slowdowns.max_sample_size),
    )
    if slowdowns.can_compare(earlier, later) { compared[board] = slowdowns.compare(earlier, later) }
    let_collector_run()
  }

  if compared.is_empty() { fail NotFound {} }
  slowdowns.worst_first(compared)
}

fn judge_for(snapshot: Frozen<State>, firmware: Name, baseline: Name?) -> Judge {
  own = read_both_models(snapshot, firmware)
  normal = baseline.map(name => read_both_models(snapshot, name))

  // A baseline has to have a complete, successful boot.
  if normal is some(learned) and learned.whole.known.is_empty() { fail NotFound {} }

  // With the largest models, this would keep the socket waiting for over 100 ms.
  cores.compute(() => Judge(normal.map(learned => learned.loosened_by(own)) else own))
    else fail error.new(503, "not_run", "the report was canceled, or too many are waiting")
}

fn read_both_models(snapshot: Frozen<State>, firmware: Name) -> Models {
  store.read_state(snapshot, state => state.both_models(firmware)) else fail NotFound {}
}

// Visits the boots that ended without success, and then the open ones.
fn visit_unsuccessful(snapshot: Frozen<State>, firmware: Name, visit: fn(Name, Boot)) {
  visit_pages(
    cursor => store.read_state(snapshot, state => state.unsuccessful_boots(firmware, cursor)),
    visit,
  )
  for (board, boot) in snapshot.open_boots() {
    if boot.firmware == firmware { visit(board, boot) }
    let_collector_run()
  }
}

fn visit_pages(
  read_page: fn(Str) -> store.Page<(Name, Boot)> fails error.Error,
  visit: fn(Name, Boot),
) {
  var cursor = ""
  loop {
    page = read_page(cursor)
    for (board, boot) in page.items {
      visit(board, boot)
      let_collector_run()
    }

    cursor = page.next else break
  }
}

// A long report shares its core with the socket, whose buffer would overflow.
fn let_collector_run() {
  if not tasks.yield_now() { fail error.new(503, "canceled", "the report was canceled") }
}

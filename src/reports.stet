// The lines that each command replies with.
import cores
import error
import tasks
import server/store
import ./boots { Boot }
import ./catalog { Catalog }
import ./collector { Inbox }
import ./departures { Departure, Judge }
import ./failures { Failures, Group, Share }
import ./loops { Loops }
import ./models { Model, Models }
import ./rates { Rate }
import ./slowdowns { Slowdown }
import ./state { database, Board, State, Tally }
import ./terms { Code, Name }
import ./windows { Window }

const boots_per_page = 100
const max_examples = 5

pub data NotFound {}

pub fn status() -> List<Text> {
  collector.Counts { received, saved, malformed, dropped } = Inbox.counts()
  ["received={received} saved={saved} malformed={malformed} dropped={dropped}"]
}

pub fn boards() -> List<Text> {
  now = Clock.now()
  database.state().boards.all().map(row => board_line(row.key(), row.value(), now))
}

fn board_line(name: Name, board: Board, now: Moment) -> Text {
  activity = board.divider.current()?.outcome.name else "idle"
  losses = "gaps={board.sequencer.gaps} stale={board.sequencer.stale}"
  silence = (now - board.last_heard).seconds()
  "{name} {board.firmware} {activity} boots={board.divider.boot_count} {losses} silent={silence}s"
}

pub fn boot_list(board: Name, last: Int) -> List<Text> {
  latest_boots(database.state(), board, last, boots_per_page).map(boot => boot_line(board, boot))
}

// Each checkpoint's time is counted from the boot's first.
pub fn boot_steps(board: Name, number: Int, codes: Catalog) -> List<Text> {
  boot = find_boot(database.state(), board, number)
  var lines: List<Text> = [boot_line(board, boot)]
  var first_at: Int? = none
  for step in boot.steps {
    match step {
      :checkpoint(code, at) => {
        origin = first_at else at
        first_at = origin
        lines.push("{at - origin}ms {codes.label(code)}")
      }
      :restart => lines.push("declared restart")
      :gap => lines.push("gap")
    }
  }

  lines
}

fn find_boot(snapshot: Frozen<State>, board: Name, number: Int) -> Boot {
  found = latest_boots(snapshot, board, number, 1)
  found.first_where(boot => boot.number == number) else fail NotFound {}
}

fn latest_boots(snapshot: Frozen<State>, board: Name, last: Int, count: Size) -> List<Boot> {
  store.read_state(snapshot, state => state.latest_boots(board, last, count)) else fail NotFound {}
}

fn boot_line(board: Name, boot: Boot) -> Text {
  counts = "restarts={boot.restarts()} gaps={boot.steps.count(step => step is :gap)}"
  "{board}#{boot.number} {boot.firmware} {boot.outcome.name} {counts} began={boot.began}"
}

pub fn firmwares(window: Window) -> List<Text> {
  snapshot = database.state()
  tallies = if window == (Window {}) {
    snapshot.tallies()
  } else {
    tallies_within(snapshot, window)
  }

  tallies.map((name, tally) => {
    Tally { succeeded, learned, hung, reset, unknown } = tally
    "{name} succeeded={succeeded} learned={learned} hung={hung} reset={reset} unknown={unknown}"
  })
}

// Leaves out the firmwares that have no boot in the window, not even one that's still booting.
fn tallies_within(snapshot: Frozen<State>, window: Window) -> Map<Name, Tally> {
  open = snapshot.open_boots().filter(it => window.has(it.1.began)).group_by(it => it.1.firmware)
  var tallies = Map<Name, Tally>()
  for firmware in snapshot.firmwares.all().keys() {
    var tally = store.read_state(snapshot, state => state.ended_within(firmware, window))
    for (_, boot) in open.get(firmware) else [] { tally.add(boot) }
    if open.has(firmware) or tally != (Tally {}) { tallies[firmware] = tally }
    let_collector_run()
  }

  tallies
}

pub fn model_codes(firmware: Name, codes: Catalog) -> List<Text> {
  model = read_model(database.state(), firmware)
  model.usual_order().map(code => {
    presence = if model.required.has(code) { "required" } else { "optional" }
    repeats = if model.repeating.has(code) { "repeats" } else { "once" }
    "{presence} {repeats} {codes.label(code)}"
  })
}

pub fn orderings_of(firmware: Name, code: Code) -> List<Text> {
  model = read_model(database.state(), firmware)
  if not model.known.has(code) { fail NotFound {} }

  var follows = "follows", precedes = "precedes"
  for other in model.usual_order() {
    if model.order.holds(other, code) { follows.add(" {terms.code_text(other)}") }
    if model.order.holds(code, other) { precedes.add(" {terms.code_text(other)}") }
  }

  [follows, precedes]
}

// Failures are judged now and not as they happen, so that they gain from all that's been learned.
pub fn failure_groups(
  firmware: Name,
  baseline: Name?,
  window: Window,
  codes: Catalog,
) -> List<Text> {
  snapshot = database.state()
  var found = Failures(judge_for(snapshot, firmware, baseline), window)
  visit_unsuccessful(snapshot, firmware, (board, boot) => found.add(board, boot))

  found.largest_first().map(group => group_line(group, codes))
}

fn group_line(group: Group, codes: Catalog) -> Text {
  counts = "boots={group.boots} boards={group.boards.size} after-gap={group.after_gap}"
  worst = group.boards.entry_list().sorted_by(board => (-board.value.boots, board.key[..]))
  examples = worst.first_items(max_examples).map(board => "{board.key}#{board.value.latest[0]}")
  "{counts} see={list_text(examples)} {departure_text(group.departure, codes)}"
}

// Opens the group that has this boot's firmware and departure.
pub fn open_group(
  board: Name,
  number: Int,
  baseline: Name?,
  window: Window,
  codes: Catalog,
) -> List<Text> {
  snapshot = database.state()
  example = find_boot(snapshot, board, number)
  firmware = example.firmware
  var found = Failures(judge_for(snapshot, firmware, baseline), window)
  departure = found.finding(example)?.departure else fail NotFound {}

  var unknown = Map<Name, Int>()
  visit_unsuccessful(snapshot, firmware, (name, boot) => {
    found.add(name, boot)
    if boot.outcome is :unknown and window.has(boot.began) { unknown.increment(name) }
  })

  group = found.group(departure)
  other_failures = found.outside_group(departure)
  var board_rates = List<Rate>()
  for name in snapshot.boards.all().keys() {
    successes = store.read_state(snapshot, state => state.successes_within(firmware, name, window))
    share = group.boards.get(name) else Share {}
    others = successes + (other_failures.get(name) else 0)
    if share.boots + others > 0 { board_rates.push(Rate { board: name, share, others }) }
    let_collector_run()
  }

  board_lines =
    rates.highest_first(board_rates).map(rate => rate_line(rate, unknown.get(rate.board) else 0))
  [group_line(group, codes)] + end_lines(group, codes) + board_lines
}

fn end_lines(group: Group, codes: Catalog) -> List<Text> {
  group.ends.entry_list()
    .sorted_by(end => (-end.value, end.key.last_code, end.key.outcome is :reset))
    .map(
      end => "end boots={end.value} {end.key.outcome.name} after {codes.label(end.key.last_code)}"
    )
}

fn rate_line(rate: Rate, unknown: Int) -> Text {
  hundredths = rate.hundredths()
  percent = "{hundredths / 100}.{(hundredths % 100).zero_pad(2)}%"
  counts = "boots={rate.share.boots} of={rate.total()} rate={percent} unknown={unknown}"
  "board {rate.board} {counts} see={list_text(rate.share.latest.map(number => "{number}"))}"
}

fn list_text(items: [Text]) -> Text {
  if items.is_empty() { "-" } else { items.join(",") }
}

fn departure_text(departure: Departure, codes: Catalog) -> Text {
  match departure {
    :skipped(code) => "skipped {codes.label(code)}"
    :out_of_order(early, overtaken) =>
      "reached {codes.label(early)} before {codes.label(overtaken)}"
    :after_restart(within) => "{departure_text(within, codes)} after a restart"
    :repeated(code) => "repeated {codes.label(code)}"
    :unfamiliar(code) => "unfamiliar {codes.label(code)}"
    :hung_after(code) => "hung after {codes.label(code)}"
    :reset_after(code) => "reset after {codes.label(code)}"
  }
}

pub fn reset_loops(firmware: Name, window: Window, codes: Catalog) -> List<Text> {
  snapshot = database.state()
  if not snapshot.firmwares.has(firmware) { fail NotFound {} }

  var found = Loops(store.read_state(snapshot, state => state.restart_counts(firmware)), window)
  restarts = found.min_restarts()
  visit_pages(
    cursor => store.read_state(
      snapshot,
      state => state.restarted_successes(firmware, restarts, cursor),
    ),
    (board, boot) => found.add(board, boot),
  )
  visit_unsuccessful(snapshot, firmware, (board, boot) => found.add(board, boot))

  found.longest_first().map(run => {
    last = codes.label(run.last_code)
    "{run.board}#{run.first_boot} {run.kind.name} resets={run.resets} last at {last}"
  })
}

data SlowBoard { board: Name, slowdown: Slowdown }

// Gives each stage a line, with the stages and their boards in order of the most time lost.
pub fn slower_stages(firmware: Name, baseline: Name, codes: Catalog) -> List<Text> {
  snapshot = database.state()
  if not snapshot.firmwares.has(firmware) or not snapshot.firmwares.has(baseline) {
    fail NotFound {}
  }

  var found = List<SlowBoard>(), has_compared = false
  for board in snapshot.boards.all().keys() {
    (earlier, later) = store.read_state(
      snapshot,
      state => state.samples(board, firmware, baseline, slowdowns.max_sample_size),
    )
    if slowdowns.can_compare(earlier, later) { has_compared = true }
    for slowdown in slowdowns.compare(earlier, later) { found.push(SlowBoard { board, slowdown }) }
    let_collector_run()
  }

  if not has_compared { fail NotFound {} }

  found.sort_by_int(slow => -slow.slowdown.extra_ms())
  found.group_by(slow => slow.slowdown.stage).map((stage, slow_boards) => {
    worst = slow_boards.first_items(max_examples)
      .map(slow => "{slow.board}:{slow.slowdown.before_ms}->{slow.slowdown.after_ms}ms")
    "boards={slow_boards.size} worst={worst.join(",")} stage {codes.label(stage)}"
  })
}

fn read_model(snapshot: Frozen<State>, firmware: Name) -> Model {
  store.read_state(snapshot, state => state.model(firmware)) else fail NotFound {}
}

fn read_both_models(snapshot: Frozen<State>, firmware: Name) -> Models {
  store.read_state(snapshot, state => state.both_models(firmware)) else fail NotFound {}
}

fn judge_for(snapshot: Frozen<State>, firmware: Name, baseline: Name?) -> Judge {
  own = read_both_models(snapshot, firmware)
  normal = baseline.map(name => read_both_models(snapshot, name))

  // A baseline has to have a complete, successful boot.
  if normal is some(learned) and learned.whole.known.is_empty() { fail NotFound {} }

  // With the largest models, this would keep the socket waiting for over 100 ms.
  cores.compute(() => Judge(normal.map(learned => learned.loosened_by(own)) else own))
    else fail error.new(503, "not_run", "the report was canceled, or too many are waiting")
}

// Visits the boots that ended without success, and then the open ones.
fn visit_unsuccessful(snapshot: Frozen<State>, firmware: Name, visit: fn(Name, Boot)) {
  visit_pages(
    cursor => store.read_state(snapshot, state => state.unsuccessful_boots(firmware, cursor)),
    visit,
  )
  for (board, boot) in snapshot.open_boots() {
    if boot.firmware == firmware { visit(board, boot) }
    let_collector_run()
  }
}

fn visit_pages(
  read_page: fn(Str) -> store.Page<(Name, Boot)> fails error.Error,
  visit: fn(Name, Boot),
) {
  var cursor = ""
  loop {
    page = read_page(cursor)
    for (board, boot) in page.items {
      visit(board, boot)
      let_collector_run()
    }

    cursor = page.next else break
  }
}

// A long report shares its core with the socket, whose buffer would overflow.
fn let_collector_run() {
  if not tasks.yield_now() { fail error.new(503, "canceled", "the report was canceled") }
}

// The lines that each command replies with. gather.stet finds what goes in them.
import ./boots { Boot }
import ./catalog { Catalog }
import ./collector { Inbox }
import ./departures { Departure }
import ./failures { End, Group }
import ./gather
import ./rates { Rate }
import ./state { database, Board, Tally }
import ./terms { Code, Name }
import ./windows { Window }

const boots_per_page = 100
const max_examples = 5

pub fn status() -> List<Text> {
  collector.Counts { received, saved, malformed, dropped } = Inbox.counts()
  ["received={received} saved={saved} malformed={malformed} dropped={dropped}"]
}

pub fn boards() -> List<Text> {
  now = Clock.now()
  database.state().boards.all().map(row => board_line(row.key(), row.value(), now))
}

fn board_line(name: Name, board: Board, now: Moment) -> Text {
  activity = board.divider.current()?.outcome.name else "idle"
  losses = "gaps={board.sequencer.gaps} stale={board.sequencer.stale}"
  silence = (now - board.last_heard).seconds()
  "{name} {board.firmware} {activity} boots={board.divider.boot_count} {losses} silent={silence}s"
}

pub fn boot_list(board: Name, last: Int) -> List<Text> {
  latest = gather.latest_boots(database.state(), board, last, boots_per_page)
  latest.map(boot => boot_line(board, boot))
}

// Each checkpoint's time is counted from the boot's first.
pub fn boot_steps(board: Name, number: Int, codes: Catalog) -> List<Text> {
  boot = gather.find_boot(database.state(), board, number)
  var lines: List<Text> = [boot_line(board, boot)]
  var first_at: Int? = none
  for step in boot.steps {
    match step {
      :checkpoint(code, at) => {
        origin = first_at else at
        first_at = origin
        lines.push("{at - origin}ms {codes.label(code)}")
      }
      :restart => lines.push("declared restart")
      :gap => lines.push("gap")
    }
  }

  lines
}

fn boot_line(board: Name, boot: Boot) -> Text {
  counts = "restarts={boot.restarts()} gaps={boot.steps.count(step => step is :gap)}"
  "{board}#{boot.number} {boot.firmware} {boot.outcome.name} {counts} began={boot.began}"
}

pub fn firmwares(window: Window) -> List<Text> {
  gather.firmware_tallies(database.state(), window).map((name, tally) => {
    Tally { succeeded, learned, hung, reset, unknown } = tally
    "{name} succeeded={succeeded} learned={learned} hung={hung} reset={reset} unknown={unknown}"
  })
}

pub fn model_codes(firmware: Name, codes: Catalog) -> List<Text> {
  model = gather.model(database.state(), firmware)
  model.usual_order().map(code => {
    presence = if model.required.has(code) { "required" } else { "optional" }
    repeats = if model.repeating.has(code) { "repeats" } else { "once" }
    "{presence} {repeats} {codes.label(code)}"
  })
}

pub fn orderings_of(firmware: Name, code: Code) -> List<Text> {
  model = gather.model(database.state(), firmware)
  if not model.known.has(code) { fail gather.NotFound {} }

  var follows = "follows", precedes = "precedes"
  for other in model.usual_order() {
    if model.order.holds(other, code) { follows.add(" {terms.code_text(other)}") }
    if model.order.holds(code, other) { precedes.add(" {terms.code_text(other)}") }
  }

  [follows, precedes]
}

pub fn failure_groups(
  firmware: Name,
  baseline: Name?,
  window: Window,
  codes: Catalog,
) -> List<Text> {
  groups = gather.failure_groups(database.state(), firmware, baseline, window)
  groups.map(group => group_line(group, codes))
}

fn group_line(group: Group, codes: Catalog) -> Text {
  counts = "boots={group.boots} boards={group.boards.size} after-gap={group.after_gap}"
  worst = group.worst_boards()
  examples = worst.first_items(max_examples).map(board => "{board.key}#{board.value.latest[0]}")
  "{counts} see={list_text(examples)} {departure_text(group.departure, codes)}"
}

// Opens the group that has this boot's firmware and departure.
pub fn open_group(
  board: Name,
  number: Int,
  baseline: Name?,
  window: Window,
  codes: Catalog,
) -> List<Text> {
  snapshot = database.state()
  example = gather.find_boot(snapshot, board, number)
  found = gather.group_details(snapshot, example, baseline, window)

  end_lines = found.group.commonest_ends().map(end => end_line(end.key, end.value, codes))
  board_lines = found.rates.map(rate => rate_line(rate, found.unknown.get(rate.board) else 0))
  [group_line(found.group, codes)] + end_lines + board_lines
}

fn end_line(end: End, count: Size, codes: Catalog) -> Text {
  "end boots={count} {end.outcome.name} after {codes.label(end.last_code)}"
}

fn rate_line(rate: Rate, unknown: Int) -> Text {
  hundredths = rate.hundredths()
  percent = "{hundredths / 100}.{(hundredths % 100).zero_pad(2)}%"
  counts = "boots={rate.share.boots} of={rate.total()} rate={percent} unknown={unknown}"
  "board {rate.board} {counts} see={list_text(rate.share.latest.map(number => "{number}"))}"
}

fn list_text(items: [Text]) -> Text {
  if items.is_empty() { "-" } else { items.join(",") }
}

fn departure_text(departure: Departure, codes: Catalog) -> Text {
  match departure {
    :skipped(code) => "skipped {codes.label(code)}"
    :out_of_order(early, overtaken) =>
      "reached {codes.label(early)} before {codes.label(overtaken)}"
    :after_restart(within) => "{departure_text(within, codes)} after a restart"
    :repeated(code) => "repeated {codes.label(code)}"
    :unfamiliar(code) => "unfamiliar {codes.label(code)}"
    :hung_after(code) => "hung after {codes.label(code)}"
    :reset_after(code) => "reset after {codes.label(code)}"
  }
}

pub fn reset_loops(firmware: Name, window: Window, codes: Catalog) -> List<Text> {
  gather.reset_loops(database.state(), firmware, window).map(run => {
    last = codes.label(run.last_code)
    "{run.board}#{run.first_boot} {run.kind.name} resets={run.resets} last at {last}"
  })
}

pub fn slower_stages(firmware: Name, baseline: Name, codes: Catalog) -> List<Text> {
  gather.slower_stages(database.state(), firmware, baseline).map((stage, slow_boards) => {
    worst = slow_boards.first_items(max_examples)
      .map(slow => "{slow.board}:{slow.slowdown.before_ms}->{slow.slowdown.after_ms}ms")
    "boards={slow_boards.size} worst={worst.join(",")} stage {codes.label(stage)}"
  })
}

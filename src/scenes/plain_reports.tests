// Draws a rack's boots, and compares the reports on them with slow, plain versions.
import server/scenarios
import ../boots { Outcome }
import ./rig { ask_lines, quiet_time, with_rack, Course }

with scenarios

type Few = Int where 0 <= it <= 2

// So that loops are common, most boots are on v1, and a course that's none is cut off twice.
data Plan { board: Bool, firmware: Few, hour: Few, course: Course? }
type Trial = List<Plan> where it.size <= 14

data Played {
  board: Text,
  number: Int,
  firmware: Text,
  hour: Int,
  course: Course,
  outcome: Outcome,
}

// Each firmware first has a good boot. The hours come in any order, as if the clock were set back.
fn boots_of(trial: [Plan]) -> List<Played> {
  var played = List<Played>()
  first = Plan { board: true, firmware: 0, hour: 0, course: :whole }
  lessons: List<Plan> = [first, Plan { ..first, firmware: 2 }]
  plans = trial.flat_map(plan => List.filled(if plan.course is none { 2 } else { 1 }, plan))
  for plan in lessons + plans {
    board = if plan.board { "a" } else { "b" }
    firmware = if plan.firmware < 2 { "v1" } else { "v2" }
    if edit played.last_where(it => it.board == board) is some(last) and last.outcome is :booting {
      last.outcome = if last.firmware == firmware { :reset } else { :unknown }
    }

    number = played.count(it => it.board == board) + 1
    course = plan.course else :cut_off
    played.push(Played {
      board,
      number,
      firmware,
      hour: plan.hour,
      course,
      outcome: course.outcome,
    })
  }

  played
}

// These are slow, plain versions of the reports, written from the rules. `chosen` is a window's
// boots.
fn plain_firmware(firmware: Str, chosen: [Played]) -> Text {
  outcomes: [Outcome; 4] = [:succeeded, :hung, :reset, :unknown]
  counts = outcomes.map(outcome => "{outcome.name}={chosen.count(it => it.outcome == outcome)}")
  "{firmware} {counts[0]} learned={chosen.count(it => it.course is :whole)} {counts[1..].join(" ")}"
}

fn plain_group(departure: Str, chosen: [Played]) -> List<Text> {
  members = chosen.filter(it => it.outcome is :hung | :reset and it.course.departure == departure)
  boards = members.group_by(it => it.board).values().sorted_by(own => (-own.size, own[0].board[..]))
  see = listed(boards.map(own => "{own[0].board}#{own[own.size - 1].number}"))
  var lines: List<Text> = [
    "boots={members.size} boards={boards.size} after-gap=0 see={see} {departure}",
  ]

  ends = members.group_by(it => ("{it.course.last_code}", "{it.outcome.name}"))
  for (minus, code, outcome) in ends.map((end, alike) => (-alike.size, end.0, end.1)).sorted() {
    lines.push("end boots={-minus} {outcome} after {code}")
  }

  var ranked = List<(F64, Int, Text)>()
  for board, own in chosen.group_by(it => it.board) {
    numbers = members.filter(it => it.board == board).reversed().map(it => "{it.number}")
    of = own.count(it => it.outcome is :succeeded | :hung | :reset)
    if of == 0 { continue }
    rate = F64(100 * numbers.size) / F64(of)
    rest = "unknown={own.count(it => it.outcome is :unknown)} see={listed(numbers)}"
    ranked.push(
      (-rate, -of, "board {board} boots={numbers.size} of={of} rate={rate.to_fixed(2)}% {rest}")
    )
  }

  lines + ranked.sorted_by(it => it).map(it => it.2)
}

fn listed(items: [Text]) -> Text {
  if items.is_empty() { "-" } else { items.first_items(5).join(",") }
}

fn plain_loops(played: [Played], chosen: [Played]) -> List<Text> {
  var lines = List<Text>()
  for board, own in played.group_by(it => it.board) {
    for stretch in own.split_where(
      it => it.firmware != "v1" or it.outcome is not :reset | :unknown
    ) {
      run = stretch.filter(it => it.outcome is :reset)
      if run.size >= 3 and run.any(it => chosen.has(it)) {
        lines.push("{board}#{run[0].number} undeclared resets={run.size} last at 30")
      }
    }
  }

  lines
}

fn check_window(options: Str, played: [Played], chosen: [Played]) {
  expect ask_lines("FIRMWARES {options}")
    == chosen.group_by(it => it.firmware).map((name, own) => plain_firmware(name, own)).sorted()

  on_v1 = chosen.filter(it => it.firmware == "v1")
  expect ask_lines("LOOPS v1 {options}").sorted() == plain_loops(played, on_v1).sorted()

  // Both firmwares have the same good boot, so a baseline has nothing to regroup.
  for baseline in ["baseline=v2", "baseline=v1", ""] {
    check_groups("{options} {baseline}", played, on_v1)
  }
}

fn check_groups(options: Str, played: [Played], on_v1: [Played]) {
  var groups = List<Text>()
  failed = played.filter(it => it.firmware == "v1" and it.outcome is :hung | :reset)
  for departure, alike in failed.group_by(it => "{it.course.departure}") {
    lines = plain_group(departure, on_v1)
    expect ask_lines("GROUP {alike[0].board} {alike[0].number} {options}") == lines
    if not lines[0].starts_with("boots=0 ") { groups.push(lines[0]) }
  }

  expect ask_lines("FAILURES v1 {options}").sorted() == groups.sorted()
}

test "the reports on any window agree with plain versions" (trial: Trial) {
  played = boots_of(trial)
  with_rack(rack => {
    origin = quiet_time()
    var hour = 0
    for boot in played {
      scenarios.move_clock(1h * (boot.hour - hour))
      hour = boot.hour
      rack.play(boot.board, [boot.course.codes], boot.firmware)
    }

    check_window("", played, played)
    check_window("until={origin + 1h}", played, played.filter(it => it.hour == 0))
    check_window("since={origin + 1h}", played, played.filter(it => it.hour > 0))
    check_window(
      "until={origin + 2h} since={origin + 1h}",
      played,
      played.filter(it => it.hour == 1),
    )
  })
}

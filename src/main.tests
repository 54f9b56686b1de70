// These tests run the real main on a simulated network, disk and clock.
import tasks
import server/scenarios {
  checkpoint, power_loss, send_sigterm, set_disk_fault, start, udp_connect_to, wait, write_bytes,
}
import ./boots { Outcome }
import ./helpers
import ./scenes/rig {
  ask, ask_lines, described_codes, emit, good_boot, quiet_time, restarting, skip, with_rack,
  without_dates, Course,
}

with scenarios

const arguments = ["--listen", "127.0.0.1:8090", "--adapters", "127.0.0.1:8091", "--codes", "codes"]

pub fn with_server(scenario: fn(), codes: Str = helpers.codes) {
  scenarios.run(main, settings: arguments, files: [("codes", codes)], () => {
    udp_connect_to("adapter", 8091)
    scenario()
  })
}

test "a line that isn't a command closes the connection" {
  with_server(() => {
    reply = write_bytes("stranger", "HELLO\nBOARDS\n", 1s)
    expect reply.bytes() == "ERR bad-command\n" and reply.is_closed()
  })
}

test "a shutdown saves what has been received" {
  with_server(() => {
    _ = write_bytes("adapter", "BCC1 a v1 1 0 01@5", 1ms)
    since = checkpoint()
    send_sigterm()
    expect since.exit_codes() == [0]

    start([])
    expect ask("BOARDS") == "OK 1\na v1 booting boots=1 gaps=0 stale=0 silent=0s"
  })
}

fn began(board: Str, number: Int) -> Text {
  ask("BOOTS {board} {number}").lines()[1].cut_text("began=").1 else panic("BOOTS gives it")
}

test "a window chooses the failures, however its time is written" {
  with_rack(rack => {
    rack.play("a", [good_boot, skip, skip])
    split = quiet_time()
    rack.play("b", [skip, "01 10 30 01"])

    spellings: List<Text> = ["{split}", "{split + 8h}".replace("Z", "+08:00"), began("b", 1)]
    for time in spellings {
      expect ask("FAILURES v1 until={time}")
        == "OK 1\nboots=2 boards=1 after-gap=0 see=a#3 skipped 20"
      expect ask("FAILURES v1 since={time}")
        == "OK 1\nboots=2 boards=1 after-gap=0 see=b#2 skipped 20"
      expect ask("GROUP a 2 since={time}") == """
        OK 4
        boots=2 boards=1 after-gap=0 see=b#2 skipped 20
        end boots=1 hung after 30
        end boots=1 reset after 30
        board b boots=2 of=2 rate=100.00% unknown=0 see=2,1
        """
    }
  })
}

test "a loop is listed whole in each window that it touches, but its failures are split" {
  with_rack(rack => {
    rack.play("a", [good_boot, "01 10 01 10"])
    rack.play("b", ["01 10"])
    split = quiet_time()
    rack.play("a", ["01 10", good_boot])
    rack.play("b", ["20 hang"])

    for bound in ["since", "until"] {
      expect ask("LOOPS v1 {bound}={split}") == "OK 1\na#2 undeclared resets=3 last at 10"
    }

    expect ask("LOOPS v1 since={split} until={split + 1s}") == "OK 0"
    expect ask("FAILURES v1 since={split}")
      == "OK 1\nboots=1 boards=1 after-gap=0 see=a#4 reset after 10"
    expect ask("FAILURES v1 until={split}") == """
      OK 2
      boots=2 boards=1 after-gap=0 see=a#3 reset after 10
      boots=1 boards=1 after-gap=0 see=b#1 hung after 20
      """
  })
}

test "the usual number of restarts comes from all the good boots, whatever the window" {
  with_rack(rack => {
    for restarts in [0, 0, 0, 4] { rack.play("a", [restarting(restarts, "01 10 A0")]) }
    split = quiet_time()
    rack.play("a", [restarting(3, "01 10 A0")])
    expect ask("LOOPS v1 since={split}") == "OK 1\na#5 declared resets=3 last at A0"
    expect ask("LOOPS v1 until={split}") == "OK 1\na#4 declared resets=4 last at A0"
  })
}

test "a window leaves out an old fault, and a firmware that has no boot in it" {
  with_rack(rack => {
    rack.play("a", [good_boot, skip])
    rack.play("b", [good_boot], "v0")
    split = quiet_time()
    rack.play("a", [good_boot, good_boot])

    for firmware in ["v1", "v0"] { expect ask("FAILURES {firmware} since={split}") == "OK 0" }
    expect ask("FIRMWARES since={split}")
      == "OK 1\nv1 succeeded=2 learned=2 hung=0 reset=0 unknown=0"
    expect ask("GROUP a 2 since={split}") == """
      OK 2
      boots=0 boards=0 after-gap=0 see=- skipped 20
      board a boots=0 of=2 rate=0.00% unknown=0 see=-
      """
  })
}

test "an open boot puts its firmware in the window where it began" {
  with_rack(rack => {
    rack.play("a", ["01 10 hang"])
    rack.play("b", ["01 10"], "v2")
    rack.play("c", ["hang"], "v3")
    split = began("b", 1)
    expect ask("FIRMWARES until={split}")
      == "OK 1\nv1 succeeded=0 learned=0 hung=1 reset=0 unknown=0"
    expect ask("FIRMWARES since={split}")
      == "OK 1\nv2 succeeded=0 learned=0 hung=0 reset=0 unknown=0"
    expect ask("FIRMWARES").starts_with("OK 3\n")
  })
}

test "a bad window is a bad command, and a good one doesn't hide an unknown firmware" {
  with_rack(rack => {
    rack.play("a", [good_boot])
    time = quiet_time()
    expect ask("FAILURES v9 since={time}") == "ERR not-found"
    expect ask("FIRMWARES until=2020-01-02T00:00:00Z since=2020-01-01T00:00:00Z") == "OK 0"

    commands: List<Text> = [
      "FAILURES v1 since=2027-01-07T18:00:00",
      "LOOPS v1 until=2027-02-30T00:00:00Z",
      "FIRMWARES since={time} since={time}",
      "FAILURES v1 since={time} until={time}",
      "FAILURES v1 from={time}",
      "FAILURES v9 from={time}",
      "GROUP a",
      "GROUP a since={time}",
      "GROUP a 1 from={time}",
    ]
    for command in commands { expect ask(command) == "ERR bad-command" }
  })
}

type Few = Int where 0 <= it <= 2

// So that loops are common, most boots are on v1, and a course that's none is cut off twice.
data Plan { board: Bool, firmware: Few, hour: Few, course: Course? }
type Trial = List<Plan> where it.size <= 14

data Played {
  board: Text,
  number: Int,
  firmware: Text,
  hour: Int,
  course: Course,
  outcome: Outcome,
}

// Each firmware first has a good boot. The hours come in any order, as if the clock were set back.
fn boots_of(trial: [Plan]) -> List<Played> {
  var played = List<Played>()
  first = Plan { board: true, firmware: 0, hour: 0, course: :whole }
  lessons: List<Plan> = [first, Plan { ..first, firmware: 2 }]
  plans = trial.flat_map(plan => List.filled(if plan.course is none { 2 } else { 1 }, plan))
  for plan in lessons + plans {
    board = if plan.board { "a" } else { "b" }
    firmware = if plan.firmware < 2 { "v1" } else { "v2" }
    if edit played.last_where(it => it.board == board) is some(last) and last.outcome is :booting {
      last.outcome = if last.firmware == firmware { :reset } else { :unknown }
    }

    number = played.count(it => it.board == board) + 1
    course = plan.course else :cut_off
    played.push(Played {
      board,
      number,
      firmware,
      hour: plan.hour,
      course,
      outcome: course.outcome,
    })
  }

  played
}

// These are slow, plain versions of the reports, written from the rules. `chosen` is a window's
// boots.
fn plain_firmware(firmware: Str, chosen: [Played]) -> Text {
  outcomes: [Outcome; 4] = [:succeeded, :hung, :reset, :unknown]
  counts = outcomes.map(outcome => "{outcome.name}={chosen.count(it => it.outcome == outcome)}")
  "{firmware} {counts[0]} learned={chosen.count(it => it.course is :whole)} {counts[1..].join(" ")}"
}

fn plain_group(departure: Str, chosen: [Played]) -> List<Text> {
  members = chosen.filter(it => it.outcome is :hung | :reset and it.course.departure == departure)
  boards = members.group_by(it => it.board).values().sorted_by(own => (-own.size, own[0].board[..]))
  see = listed(boards.map(own => "{own[0].board}#{own[own.size - 1].number}"))
  var lines: List<Text> = [
    "boots={members.size} boards={boards.size} after-gap=0 see={see} {departure}",
  ]

  ends = members.group_by(it => ("{it.course.last_code}", "{it.outcome.name}"))
  for (minus, code, outcome) in ends.map((end, alike) => (-alike.size, end.0, end.1)).sorted() {
    lines.push("end boots={-minus} {outcome} after {code}")
  }

  var ranked = List<(F64, Int, Text)>()
  for board, own in chosen.group_by(it => it.board) {
    numbers = members.filter(it => it.board == board).reversed().map(it => "{it.number}")
    of = own.count(it => it.outcome is :succeeded | :hung | :reset)
    if of == 0 { continue }
    rate = F64(100 * numbers.size) / F64(of)
    rest = "unknown={own.count(it => it.outcome is :unknown)} see={listed(numbers)}"
    ranked.push(
      (-rate, -of, "board {board} boots={numbers.size} of={of} rate={rate.to_fixed(2)}% {rest}")
    )
  }

  lines + ranked.sorted_by(it => it).map(it => it.2)
}

fn listed(items: [Text]) -> Text {
  if items.is_empty() { "-" } else { items.first_items(5).join(",") }
}

fn plain_loops(played: [Played], chosen: [Played]) -> List<Text> {
  var lines = List<Text>()
  for board, own in played.group_by(it => it.board) {
    for stretch in own.split_where(
      it => it.firmware != "v1" or it.outcome is not :reset | :unknown
    ) {
      run = stretch.filter(it => it.outcome is :reset)
      if run.size >= 3 and run.any(it => chosen.has(it)) {
        lines.push("{board}#{run[0].number} undeclared resets={run.size} last at 30")
      }
    }
  }

  lines
}

fn check_window(options: Str, played: [Played], chosen: [Played]) {
  expect ask_lines("FIRMWARES {options}")
    == chosen.group_by(it => it.firmware).map((name, own) => plain_firmware(name, own)).sorted()

  on_v1 = chosen.filter(it => it.firmware == "v1")
  expect ask_lines("LOOPS v1 {options}").sorted() == plain_loops(played, on_v1).sorted()

  // Both firmwares have the same good boot, so a baseline has nothing to regroup.
  for baseline in ["baseline=v2", "baseline=v1", ""] {
    check_groups("{options} {baseline}", played, on_v1)
  }
}

fn check_groups(options: Str, played: [Played], on_v1: [Played]) {
  var groups = List<Text>()
  failed = played.filter(it => it.firmware == "v1" and it.outcome is :hung | :reset)
  for departure, alike in failed.group_by(it => "{it.course.departure}") {
    lines = plain_group(departure, on_v1)
    expect ask_lines("GROUP {alike[0].board} {alike[0].number} {options}") == lines
    if not lines[0].starts_with("boots=0 ") { groups.push(lines[0]) }
  }

  expect ask_lines("FAILURES v1 {options}").sorted() == groups.sorted()
}

test "the reports on any window agree with plain versions" (trial: Trial) {
  played = boots_of(trial)
  with_rack(rack => {
    origin = quiet_time()
    var hour = 0
    for boot in played {
      scenarios.move_clock(1h * (boot.hour - hour))
      hour = boot.hour
      rack.play(boot.board, [boot.course.codes], boot.firmware)
    }

    check_window("", played, played)
    check_window("until={origin + 1h}", played, played.filter(it => it.hour == 0))
    check_window("since={origin + 1h}", played, played.filter(it => it.hour > 0))
    check_window(
      "until={origin + 2h} since={origin + 1h}",
      played,
      played.filter(it => it.hour == 1),
    )
  })
}

test "a boot that began just on a bound is counted after it, and not before" {
  with_rack(rack => {
    rack.play("a", [skip])
    rack.play("a", [good_boot])
    split = began("a", 2)
    expect ask("FIRMWARES until={split}")
      .ends_with("succeeded=0 learned=0 hung=1 reset=0 unknown=0")
    expect ask("FIRMWARES since={split}")
      .ends_with("succeeded=1 learned=1 hung=0 reset=0 unknown=0")
    expect ask("GROUP a 1 until={split}").ends_with("boots=1 of=1 rate=100.00% unknown=0 see=1")
    expect ask("GROUP a 1 since={split}").ends_with("boots=0 of=1 rate=0.00% unknown=0 see=-")

    sliver = "since=2020-01-01T00:00:00.000000001Z until=2020-01-01T00:00:00.000000002Z"
    expect ask("FIRMWARES {sliver}") == "OK 0"
    expect ask("GROUP a 1 {sliver}") == "OK 1\nboots=0 boards=0 after-gap=0 see=- skipped 20"
  })
}

test "a baseline shows what a firmware that never booted skipped, and teaches it nothing" {
  with_rack(rack => {
    rack.play("a", [good_boot, skip])
    rack.play("b", [skip, skip], "v2")
    rack.play("c", ["01 10 30 40 hang"], "v2")

    expect ask("FAILURES v2 baseline=v1")
      == "OK 1\nboots=3 boards=2 after-gap=0 see=b#2,c#1 skipped 20"
    expect ask("GROUP c 1 baseline=v1") == """
      OK 5
      boots=3 boards=2 after-gap=0 see=b#2,c#1 skipped 20
      end boots=2 hung after 30
      end boots=1 hung after 40
      board b boots=2 of=2 rate=100.00% unknown=0 see=2,1
      board c boots=1 of=1 rate=100.00% unknown=0 see=1
      """

    expect ask("MODEL v2") == "OK 0"
    expect ask("FAILURES v2") == """
      OK 2
      boots=2 boards=1 after-gap=0 see=b#2 hung after 30
      boots=1 boards=1 after-gap=0 see=c#1 hung after 40
      """
  })
}

test "a baseline shows which codes are familiar, which may repeat and which come first" {
  with_rack(rack => {
    rack.play("a", [good_boot])
    rack.play("b", ["01 10 77 hang ".repeat(4), "01 10 10 hang ".repeat(3)], "v2")
    rack.play("b", ["01 10 30 20 hang ".repeat(2), "01 10 20 hang"], "v2")
    expect ask("FAILURES v2 baseline=v1") == """
      OK 4
      boots=4 boards=1 after-gap=0 see=b#4 unfamiliar 77
      boots=3 boards=1 after-gap=0 see=b#7 repeated 10
      boots=2 boards=1 after-gap=0 see=b#9 reached 30 before 20
      boots=1 boards=1 after-gap=0 see=b#10 hung after 20
      """
  })
}

test "a baseline shows what later passes do, and calls no lost checkpoint skipped" {
  with_rack(rack => {
    rack.play("a", ["01 10 20 2F 01 10 20 30 A0"])
    rack.play("b", ["01 10 20 2F 01 10 30 hang ".repeat(2)], "v2")
    rack.play("c", ["01 10 lost 30 hang"], "v2")
    expect ask("FAILURES v2 baseline=v1") == """
      OK 2
      boots=2 boards=1 after-gap=0 see=b#2 skipped 20 after a restart
      boots=1 boards=1 after-gap=1 see=c#1 hung after 30
      """
  })
}

test "a code that's optional on the baseline isn't skipped, and a firmware can be its own" {
  with_rack(rack => {
    rack.play("a", [good_boot, "01 10 20 25 30 40 A0"])
    rack.play("b", ["01 10 20 25 30 40 A0", "01 10 20 30 hang"], "v2")
    for command in ["FAILURES v2", "FAILURES v2 baseline=v2"] {
      expect ask(command) == "OK 1\nboots=1 boards=1 after-gap=0 see=b#2 skipped 25"
    }

    expect ask("FAILURES v2 baseline=v1")
      == "OK 1\nboots=1 boards=1 after-gap=0 see=b#2 hung after 30"
  })
}

test "a baseline's good boots all count, whatever the window" {
  with_rack(rack => {
    rack.play("a", [good_boot])
    rack.play("b", [skip, skip], "v2")
    split = quiet_time()
    rack.play("b", [skip], "v2")

    orders: List<Text> = [
      "since={split} baseline=v1",
      "baseline=v1 since={split}",
      "until={split + 1h} baseline=v1 since={split}",
    ]
    for options in orders {
      expect ask("FAILURES v2 {options}") == "OK 1\nboots=1 boards=1 after-gap=0 see=b#3 skipped 20"
    }

    expect ask("GROUP b 3 baseline=v1 until={split}") == """
      OK 3
      boots=2 boards=1 after-gap=0 see=b#2 skipped 20
      end boots=2 hung after 30
      board b boots=2 of=2 rate=100.00% unknown=0 see=2,1
      """
  })
}

test "a baseline has to have a complete, successful boot, and be named once where it's allowed" {
  with_rack(rack => {
    rack.play("a", [good_boot, skip])
    rack.play("b", [skip], "v2")
    rack.play("c", ["01 10 lost 30 40 A0"], "lossy")

    missing = [
      "FAILURES v2 baseline=v9",
      "FAILURES v9 baseline=v1",
      "FAILURES v1 baseline=v2",
      "FAILURES v2 baseline=v2",
      "FAILURES v2 baseline=lossy",
      "GROUP a 2 baseline=v2",
      "GROUP a 2 baseline=v9",
      "GROUP c 1 baseline=v1",
    ]
    for command in missing { expect ask(command) == "ERR not-found" }

    bad: List<Text> = [
      "FAILURES v2 baseline=",
      "FAILURES v2 baseline=v1 baseline=v1",
      "FAILURES v2 v1",
      "LOOPS v2 baseline=v1",
      "FIRMWARES baseline=v1",
      "FAILURES v2 baseline",
      "FAILURES v2 baseline={"v".repeat(65)}",
      "FAILURES v2 baseline=v9 since=noon",
      "FAILURES v9 baseline=é",
      "GROUP b 9 baseline=",
      "GROUP b 1 baseline=v1 baseline=v2",
    ]
    for command in bad { expect ask(command) == "ERR bad-command" }
  })
}

test "a board's boots on the baseline are in none of its counts" {
  with_rack(rack => {
    // The new firmware leaves the last of these unknown.
    rack.play("a", [good_boot, skip, "01 10"])
    rack.play("a", [skip], "v2")
    expect ask("GROUP a 2").ends_with("of=2 rate=50.00% unknown=1 see=2")
    expect ask("GROUP a 4 baseline=v1") == """
      OK 3
      boots=1 boards=1 after-gap=0 see=a#4 skipped 20
      end boots=1 hung after 30
      board a boots=1 of=1 rate=100.00% unknown=0 see=4
      """
  })
}

test "a baseline stops blaming a skip once a complete boot of the firmware has made it" {
  with_rack(rack => {
    rack.play("a", [good_boot])
    rack.play("b", [skip, "01 10 30 lost A0"], "v2")
    expect ask("FAILURES v2 baseline=v1") == "OK 1\nboots=1 boards=1 after-gap=0 see=b#1 skipped 20"

    rack.play("b", ["01 10 30 40 A0"], "v2")
    expect ask("FAILURES v2 baseline=v1")
      == "OK 1\nboots=1 boards=1 after-gap=0 see=b#1 hung after 30"
  })
}

test "a command has room for every option at its longest, and a name may have an equals sign" {
  with_rack(rack => {
    board = "b".repeat(64)
    baseline = "v=".repeat(32)
    rack.play("a", [good_boot], baseline)
    rack.play(board, [skip], "v2")

    window = "since=0001-01-01T00:00:00.000000001+08:00 until=9999-01-01T00:00:00.000000001+08:00"
    expect ask_lines("GROUP {board} {"0".repeat(18)}1 {window} baseline={baseline}")[0]
      == "boots=1 boards=1 after-gap=0 see={board}#1 skipped 20"
  })
}

test "a model, a hang and a declared restart all survive a power failure" {
  with_server(() => {
    emit(["a v1 1 0 01@1 10@2 30@3 A0@4 01@5 30@6", "a v1 1 6 idle@70000", "b v2 1 0 01@1 2F@2"])
    power_loss()
    start([])
    emit(["b v2 1 2 01@3 A0@4"])
    expect ask("FAILURES v1") == "OK 1\nboots=1 boards=1 after-gap=0 see=a#2 skipped 10"
    expect without_dates(ask("BOOTS b")) == "OK 1\nb#1 v2 succeeded restarts=1 gaps=0"
  })
}

test "a datagram that can't be saved is counted, and becomes a gap" {
  with_server(() => {
    emit(["a v1 1 0 01@1"])
    set_disk_fault(:full)
    emit(["a v1 1 1 10@2"])
    set_disk_fault(:ok)
    emit(["a v1 1 2 A0@3"])
    wait(3s)
    expect ask("STATUS") == "OK 1\nreceived=3 saved=2 malformed=0 dropped=1"
    expect ask("FIRMWARES") == "OK 1\nv1 succeeded=1 learned=0 hung=0 reset=0 unknown=0"
  })
}

test "whatever fails in the collector, a checkpoint that it lost isn't called skipped" {
  with_server(() => {
    emit(["a v1 1 0 01@1 10@2 20@3 A0@4 01@5"])
    simulate(() => emit(["a v1 1 5 10@6"]))

    emit(["a v1 1 6 20@7", "a v1 1 7 idle@70000"])
    wait(3s)
    gaps = if ask("BOOT a 2").contains("1ms 10") { 0 } else { 1 }
    expect ask("FAILURES v1") == "OK 1\nboots=1 boards=1 after-gap={gaps} see=a#2 hung after 20"
  })
}

test "whatever fails, a good boot and what it teaches are saved together" {
  with_server(() => {
    emit(["a v1 1 0 01@1 10@2 20@3 A0@4"])
    simulate(() => emit(["b v1 1 0 01@1 20@2 10@3 A0@4"]))

    later = if ask("BOOTS b") == "ERR not-found" { "20 A0" } else { "A0" }
    expect ask("ORDER v1 10") == "OK 2\nfollows 01\nprecedes {later}"
  })
}

test "whatever fails while an adapter restarts, a hang that's been reported stays" {
  with_server(() => {
    emit(["a v1 1 0 01@1 10@2", "a v1 1 2 idle@70000"])
    report = "OK 1\nboots=1 boards=1 after-gap=0 see=a#1 hung after 10"
    expect ask("FAILURES v1") == report

    simulate(() => {
      emit(["a v1 2 0 01@1"])
      wait(3s)
    })

    emit(["a v1 2 1 A0@2"])
    wait(3s)
    expect ask("FAILURES v1") == report
    expect ask("FIRMWARES") == "OK 1\nv1 succeeded=1 learned=0 hung=1 reset=0 unknown=0"
  })
}

test "a new session still waits for the old one's heartbeat after a power failure" {
  with_server(() => {
    emit(["a v1 1 0 01@0 10@10", "a v1 2 0 01@0"])
    power_loss()
    start([])
    emit(["a v1 1 2 idle@70000"])
    wait(3s)
    expect without_dates(ask("BOOTS a"))
      == "OK 2\na#2 v1 booting restarts=0 gaps=1\na#1 v1 hung restarts=0 gaps=1"
  })
}

test "adapters and engineers can all act at once" {
  with_server(() => {
    simulate(only: [], () => {
      _ = tasks.map(["a", "b", "c"], board => {
        udp_connect_to(board, 8091)
        _ = write_bytes(board, "BCC1 {board} v1 1 0 01@1 10@2", 1s)
        expect write_bytes("reader-{board}", "FIRMWARES\n", 1s).bytes().starts_with("OK ")
        write_bytes(board, "BCC1 {board} v1 1 2 01@3 A0@4", 2s)
      })
    })

    expect ask("FIRMWARES") == "OK 1\nv1 succeeded=3 learned=3 hung=0 reset=3 unknown=0"
  })
}

test "engineers who ask at once, with different baselines, each get their own answer" {
  with_rack(rack => {
    rack.play("a", [good_boot])
    rack.play("a", ["01 10 20 A0"], "v0")
    rack.play("b", [skip], "v2")
    questions: List<(Text, Text)> = [
      ("baseline=v1", "skipped 20"),
      ("baseline=v0", "unfamiliar 30"),
      ("", "hung after 30"),
    ]

    simulate(only: [], () => {
      _ = tasks.map_index(questions.size, at => {
        (option, departure) = questions[at]
        udp_connect_to("c{at}", 8091)
        _ = write_bytes("c{at}", "BCC1 c{at} v1 1 0 01@1 10@2 20@3 30@4 A0@5", 1s)
        expect write_bytes("reader{at}", "FAILURES v2 {option}\n", 2s).bytes()
          == "OK 1\nboots=1 boards=1 after-gap=0 see=b#1 {departure}\n"
      })
    })
  })
}

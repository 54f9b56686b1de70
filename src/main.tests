// These tests run the real main on a simulated network, disk and clock.
import tasks
import server/scenarios {
  checkpoint, power_loss, send_sigterm, set_disk_fault, start, udp_connect_to, wait, write_bytes,
}
import ./helpers
import ./scenes/rig {
  ask, ask_lines, described_codes, emit, good_boot, quiet_time, restarting, skip, with_rack,
  without_dates, Course,
}

with scenarios

const arguments = ["--listen", "127.0.0.1:8090", "--adapters", "127.0.0.1:8091", "--codes", "codes"]

pub fn with_server(scenario: fn(), codes: Str = helpers.codes) {
  scenarios.run(main, settings: arguments, files: [("codes", codes)], () => {
    udp_connect_to("adapter", 8091)
    scenario()
  })
}

test "a line that isn't a command closes the connection" {
  with_server(() => {
    reply = write_bytes("stranger", "HELLO\nBOARDS\n", 1s)
    expect reply.bytes() == "ERR bad-command\n" and reply.is_closed()
  })
}

test "a shutdown saves what has been received" {
  with_server(() => {
    _ = write_bytes("adapter", "BCC1 a v1 1 0 01@5", 1ms)
    since = checkpoint()
    send_sigterm()
    expect since.exit_codes() == [0]

    start([])
    expect ask("BOARDS") == "OK 1\na v1 booting boots=1 gaps=0 stale=0 silent=0s"
  })
}

test "a baseline shows what a firmware that never booted skipped, and teaches it nothing" {
  with_rack(rack => {
    rack.play("a", [good_boot, skip])
    rack.play("b", [skip, skip], "v2")
    rack.play("c", ["01 10 30 40 hang"], "v2")

    expect ask("FAILURES v2 baseline=v1")
      == "OK 1\nboots=3 boards=2 after-gap=0 see=b#2,c#1 skipped 20"
    expect ask("GROUP c 1 baseline=v1") == """
      OK 5
      boots=3 boards=2 after-gap=0 see=b#2,c#1 skipped 20
      end boots=2 hung after 30
      end boots=1 hung after 40
      board b boots=2 of=2 rate=100.00% unknown=0 see=2,1
      board c boots=1 of=1 rate=100.00% unknown=0 see=1
      """

    expect ask("MODEL v2") == "OK 0"
    expect ask("FAILURES v2") == """
      OK 2
      boots=2 boards=1 after-gap=0 see=b#2 hung after 30
      boots=1 boards=1 after-gap=0 see=c#1 hung after 40
      """
  })
}

test "a baseline shows which codes are familiar, which may repeat and which come first" {
  with_rack(rack => {
    rack.play("a", [good_boot])
    rack.play("b", ["01 10 77 hang ".repeat(4), "01 10 10 hang ".repeat(3)], "v2")
    rack.play("b", ["01 10 30 20 hang ".repeat(2), "01 10 20 hang"], "v2")
    expect ask("FAILURES v2 baseline=v1") == """
      OK 4
      boots=4 boards=1 after-gap=0 see=b#4 unfamiliar 77
      boots=3 boards=1 after-gap=0 see=b#7 repeated 10
      boots=2 boards=1 after-gap=0 see=b#9 reached 30 before 20
      boots=1 boards=1 after-gap=0 see=b#10 hung after 20
      """
  })
}

test "a baseline shows what later passes do, and calls no lost checkpoint skipped" {
  with_rack(rack => {
    rack.play("a", ["01 10 20 2F 01 10 20 30 A0"])
    rack.play("b", ["01 10 20 2F 01 10 30 hang ".repeat(2)], "v2")
    rack.play("c", ["01 10 lost 30 hang"], "v2")
    expect ask("FAILURES v2 baseline=v1") == """
      OK 2
      boots=2 boards=1 after-gap=0 see=b#2 skipped 20 after a restart
      boots=1 boards=1 after-gap=1 see=c#1 hung after 30
      """
  })
}

test "a code that's optional on the baseline isn't skipped, and a firmware can be its own" {
  with_rack(rack => {
    rack.play("a", [good_boot, "01 10 20 25 30 40 A0"])
    rack.play("b", ["01 10 20 25 30 40 A0", "01 10 20 30 hang"], "v2")
    for command in ["FAILURES v2", "FAILURES v2 baseline=v2"] {
      expect ask(command) == "OK 1\nboots=1 boards=1 after-gap=0 see=b#2 skipped 25"
    }

    expect ask("FAILURES v2 baseline=v1")
      == "OK 1\nboots=1 boards=1 after-gap=0 see=b#2 hung after 30"
  })
}

test "a baseline's good boots all count, whatever the window" {
  with_rack(rack => {
    rack.play("a", [good_boot])
    rack.play("b", [skip, skip], "v2")
    split = quiet_time()
    rack.play("b", [skip], "v2")

    orders: List<Text> = [
      "since={split} baseline=v1",
      "baseline=v1 since={split}",
      "until={split + 1h} baseline=v1 since={split}",
    ]
    for options in orders {
      expect ask("FAILURES v2 {options}") == "OK 1\nboots=1 boards=1 after-gap=0 see=b#3 skipped 20"
    }

    expect ask("GROUP b 3 baseline=v1 until={split}") == """
      OK 3
      boots=2 boards=1 after-gap=0 see=b#2 skipped 20
      end boots=2 hung after 30
      board b boots=2 of=2 rate=100.00% unknown=0 see=2,1
      """
  })
}

test "a baseline has to have a complete, successful boot, and be named once where it's allowed" {
  with_rack(rack => {
    rack.play("a", [good_boot, skip])
    rack.play("b", [skip], "v2")
    rack.play("c", ["01 10 lost 30 40 A0"], "lossy")

    missing = [
      "FAILURES v2 baseline=v9",
      "FAILURES v9 baseline=v1",
      "FAILURES v1 baseline=v2",
      "FAILURES v2 baseline=v2",
      "FAILURES v2 baseline=lossy",
      "GROUP a 2 baseline=v2",
      "GROUP a 2 baseline=v9",
      "GROUP c 1 baseline=v1",
    ]
    for command in missing { expect ask(command) == "ERR not-found" }

    bad: List<Text> = [
      "FAILURES v2 baseline=",
      "FAILURES v2 baseline=v1 baseline=v1",
      "FAILURES v2 v1",
      "LOOPS v2 baseline=v1",
      "FIRMWARES baseline=v1",
      "FAILURES v2 baseline",
      "FAILURES v2 baseline={"v".repeat(65)}",
      "FAILURES v2 baseline=v9 since=noon",
      "FAILURES v9 baseline=é",
      "GROUP b 9 baseline=",
      "GROUP b 1 baseline=v1 baseline=v2",
    ]
    for command in bad { expect ask(command) == "ERR bad-command" }
  })
}

test "a board's boots on the baseline are in none of its counts" {
  with_rack(rack => {
    // The new firmware leaves the last of these unknown.
    rack.play("a", [good_boot, skip, "01 10"])
    rack.play("a", [skip], "v2")
    expect ask("GROUP a 2").ends_with("of=2 rate=50.00% unknown=1 see=2")
    expect ask("GROUP a 4 baseline=v1") == """
      OK 3
      boots=1 boards=1 after-gap=0 see=a#4 skipped 20
      end boots=1 hung after 30
      board a boots=1 of=1 rate=100.00% unknown=0 see=4
      """
  })
}

test "a baseline stops blaming a skip once a complete boot of the firmware has made it" {
  with_rack(rack => {
    rack.play("a", [good_boot])
    rack.play("b", [skip, "01 10 30 lost A0"], "v2")
    expect ask("FAILURES v2 baseline=v1") == "OK 1\nboots=1 boards=1 after-gap=0 see=b#1 skipped 20"

    rack.play("b", ["01 10 30 40 A0"], "v2")
    expect ask("FAILURES v2 baseline=v1")
      == "OK 1\nboots=1 boards=1 after-gap=0 see=b#1 hung after 30"
  })
}

test "a command has room for every option at its longest, and a name may have an equals sign" {
  with_rack(rack => {
    board = "b".repeat(64)
    baseline = "v=".repeat(32)
    rack.play("a", [good_boot], baseline)
    rack.play(board, [skip], "v2")

    window = "since=0001-01-01T00:00:00.000000001+08:00 until=9999-01-01T00:00:00.000000001+08:00"
    expect ask_lines("GROUP {board} {"0".repeat(18)}1 {window} baseline={baseline}")[0]
      == "boots=1 boards=1 after-gap=0 see={board}#1 skipped 20"
  })
}

test "a model, a hang and a declared restart all survive a power failure" {
  with_server(() => {
    emit(["a v1 1 0 01@1 10@2 30@3 A0@4 01@5 30@6", "a v1 1 6 idle@70000", "b v2 1 0 01@1 2F@2"])
    power_loss()
    start([])
    emit(["b v2 1 2 01@3 A0@4"])
    expect ask("FAILURES v1") == "OK 1\nboots=1 boards=1 after-gap=0 see=a#2 skipped 10"
    expect without_dates(ask("BOOTS b")) == "OK 1\nb#1 v2 succeeded restarts=1 gaps=0"
  })
}

test "a datagram that can't be saved is counted, and becomes a gap" {
  with_server(() => {
    emit(["a v1 1 0 01@1"])
    set_disk_fault(:full)
    emit(["a v1 1 1 10@2"])
    set_disk_fault(:ok)
    emit(["a v1 1 2 A0@3"])
    wait(3s)
    expect ask("STATUS") == "OK 1\nreceived=3 saved=2 malformed=0 dropped=1"
    expect ask("FIRMWARES") == "OK 1\nv1 succeeded=1 learned=0 hung=0 reset=0 unknown=0"
  })
}

test "whatever fails in the collector, a checkpoint that it lost isn't called skipped" {
  with_server(() => {
    emit(["a v1 1 0 01@1 10@2 20@3 A0@4 01@5"])
    simulate(() => emit(["a v1 1 5 10@6"]))

    emit(["a v1 1 6 20@7", "a v1 1 7 idle@70000"])
    wait(3s)
    gaps = if ask("BOOT a 2").contains("1ms 10") { 0 } else { 1 }
    expect ask("FAILURES v1") == "OK 1\nboots=1 boards=1 after-gap={gaps} see=a#2 hung after 20"
  })
}

test "whatever fails, a good boot and what it teaches are saved together" {
  with_server(() => {
    emit(["a v1 1 0 01@1 10@2 20@3 A0@4"])
    simulate(() => emit(["b v1 1 0 01@1 20@2 10@3 A0@4"]))

    later = if ask("BOOTS b") == "ERR not-found" { "20 A0" } else { "A0" }
    expect ask("ORDER v1 10") == "OK 2\nfollows 01\nprecedes {later}"
  })
}

test "whatever fails while an adapter restarts, a hang that's been reported stays" {
  with_server(() => {
    emit(["a v1 1 0 01@1 10@2", "a v1 1 2 idle@70000"])
    report = "OK 1\nboots=1 boards=1 after-gap=0 see=a#1 hung after 10"
    expect ask("FAILURES v1") == report

    simulate(() => {
      emit(["a v1 2 0 01@1"])
      wait(3s)
    })

    emit(["a v1 2 1 A0@2"])
    wait(3s)
    expect ask("FAILURES v1") == report
    expect ask("FIRMWARES") == "OK 1\nv1 succeeded=1 learned=0 hung=1 reset=0 unknown=0"
  })
}

test "a new session still waits for the old one's heartbeat after a power failure" {
  with_server(() => {
    emit(["a v1 1 0 01@0 10@10", "a v1 2 0 01@0"])
    power_loss()
    start([])
    emit(["a v1 1 2 idle@70000"])
    wait(3s)
    expect without_dates(ask("BOOTS a"))
      == "OK 2\na#2 v1 booting restarts=0 gaps=1\na#1 v1 hung restarts=0 gaps=1"
  })
}

test "adapters and engineers can all act at once" {
  with_server(() => {
    simulate(only: [], () => {
      _ = tasks.map(["a", "b", "c"], board => {
        udp_connect_to(board, 8091)
        _ = write_bytes(board, "BCC1 {board} v1 1 0 01@1 10@2", 1s)
        expect write_bytes("reader-{board}", "FIRMWARES\n", 1s).bytes().starts_with("OK ")
        write_bytes(board, "BCC1 {board} v1 1 2 01@3 A0@4", 2s)
      })
    })

    expect ask("FIRMWARES") == "OK 1\nv1 succeeded=3 learned=3 hung=0 reset=3 unknown=0"
  })
}

test "engineers who ask at once, with different baselines, each get their own answer" {
  with_rack(rack => {
    rack.play("a", [good_boot])
    rack.play("a", ["01 10 20 A0"], "v0")
    rack.play("b", [skip], "v2")
    questions: List<(Text, Text)> = [
      ("baseline=v1", "skipped 20"),
      ("baseline=v0", "unfamiliar 30"),
      ("", "hung after 30"),
    ]

    simulate(only: [], () => {
      _ = tasks.map_index(questions.size, at => {
        (option, departure) = questions[at]
        udp_connect_to("c{at}", 8091)
        _ = write_bytes("c{at}", "BCC1 c{at} v1 1 0 01@1 10@2 20@3 30@4 A0@5", 1s)
        expect write_bytes("reader{at}", "FAILURES v2 {option}\n", 2s).bytes()
          == "OK 1\nboots=1 boards=1 after-gap=0 see=b#1 {departure}\n"
      })
    })
  })
}

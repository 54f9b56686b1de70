// What survives a power failure or a bad disk, and several callers acting at once.
import tasks
import server/scenarios { power_loss, set_disk_fault, start, udp_connect_to, wait, write_bytes }
import ../main { with_server }
import ./rig { ask, emit, good_boot, skip, with_rack, without_dates }

with scenarios

test "a model, a hang and a declared restart all survive a power failure" {
  with_server(() => {
    emit(["a v1 1 0 01@1 10@2 30@3 A0@4 01@5 30@6", "a v1 1 6 idle@70000", "b v2 1 0 01@1 2F@2"])
    power_loss()
    start([])
    emit(["b v2 1 2 01@3 A0@4"])
    expect ask("FAILURES v1") == "OK 1\nboots=1 boards=1 after-gap=0 see=a#2 skipped 10"
    expect without_dates(ask("BOOTS b")) == "OK 1\nb#1 v2 succeeded restarts=1 gaps=0"
  })
}

test "a datagram that can't be saved is counted, and becomes a gap" {
  with_server(() => {
    emit(["a v1 1 0 01@1"])
    set_disk_fault(:full)
    emit(["a v1 1 1 10@2"])
    set_disk_fault(:ok)
    emit(["a v1 1 2 A0@3"])
    wait(3s)
    expect ask("STATUS") == "OK 1\nreceived=3 saved=2 malformed=0 dropped=1"
    expect ask("FIRMWARES") == "OK 1\nv1 succeeded=1 learned=0 hung=0 reset=0 unknown=0"
  })
}

test "whatever fails in the collector, a checkpoint that it lost isn't called skipped" {
  with_server(() => {
    emit(["a v1 1 0 01@1 10@2 20@3 A0@4 01@5"])
    simulate(() => emit(["a v1 1 5 10@6"]))

    emit(["a v1 1 6 20@7", "a v1 1 7 idle@70000"])
    wait(3s)
    gaps = if ask("BOOT a 2").contains("1ms 10") { 0 } else { 1 }
    expect ask("FAILURES v1") == "OK 1\nboots=1 boards=1 after-gap={gaps} see=a#2 hung after 20"
  })
}

test "whatever fails, a good boot and what it teaches are saved together" {
  with_server(() => {
    emit(["a v1 1 0 01@1 10@2 20@3 A0@4"])
    simulate(() => emit(["b v1 1 0 01@1 20@2 10@3 A0@4"]))

    later = if ask("BOOTS b") == "ERR not-found" { "20 A0" } else { "A0" }
    expect ask("ORDER v1 10") == "OK 2\nfollows 01\nprecedes {later}"
  })
}

test "whatever fails while an adapter restarts, a hang that's been reported stays" {
  with_server(() => {
    emit(["a v1 1 0 01@1 10@2", "a v1 1 2 idle@70000"])
    report = "OK 1\nboots=1 boards=1 after-gap=0 see=a#1 hung after 10"
    expect ask("FAILURES v1") == report

    simulate(() => {
      emit(["a v1 2 0 01@1"])
      wait(3s)
    })

    emit(["a v1 2 1 A0@2"])
    wait(3s)
    expect ask("FAILURES v1") == report
    expect ask("FIRMWARES") == "OK 1\nv1 succeeded=1 learned=0 hung=1 reset=0 unknown=0"
  })
}

test "a new session still waits for the old one's heartbeat after a power failure" {
  with_server(() => {
    emit(["a v1 1 0 01@0 10@10", "a v1 2 0 01@0"])
    power_loss()
    start([])
    emit(["a v1 1 2 idle@70000"])
    wait(3s)
    expect without_dates(ask("BOOTS a"))
      == "OK 2\na#2 v1 booting restarts=0 gaps=1\na#1 v1 hung restarts=0 gaps=1"
  })
}

test "adapters and engineers can all act at once" {
  with_server(() => {
    simulate(only: [], () => {
      _ = tasks.map(["a", "b", "c"], board => {
        udp_connect_to(board, 8091)
        _ = write_bytes(board, "BCC1 {board} v1 1 0 01@1 10@2", 1s)
        expect write_bytes("reader-{board}", "FIRMWARES\n", 1s).bytes().starts_with("OK ")
        write_bytes(board, "BCC1 {board} v1 1 2 01@3 A0@4", 2s)
      })
    })

    expect ask("FIRMWARES") == "OK 1\nv1 succeeded=3 learned=3 hung=0 reset=3 unknown=0"
  })
}

test "engineers who ask at once, with different baselines, each get their own answer" {
  with_rack(rack => {
    rack.play("a", [good_boot])
    rack.play("a", ["01 10 20 A0"], "v0")
    rack.play("b", [skip], "v2")
    questions: List<(Text, Text)> = [
      ("baseline=v1", "skipped 20"),
      ("baseline=v0", "unfamiliar 30"),
      ("", "hung after 30"),
    ]

    simulate(only: [], () => {
      _ = tasks.map_index(questions.size, at => {
        (option, departure) = questions[at]
        udp_connect_to("c{at}", 8091)
        _ = write_bytes("c{at}", "BCC1 c{at} v1 1 0 01@1 10@2 20@3 30@4 A0@5", 1s)
        expect write_bytes("reader{at}", "FAILURES v2 {option}\n", 2s).bytes()
          == "OK 1\nboots=1 boards=1 after-gap=0 see=b#1 {departure}\n"
      })
    })
  })
}

// When a quiet board has hung, and what a watchdog or a slow restart makes of that.
import server/scenarios { wait }
import ../main { with_server }
import ./rig { ask, ask_lines, described_codes, emit, good_boot, with_rack, without_dates }

with scenarios

test "a silent adapter isn't a hung board, but a heartbeat shows one" {
  with_server(() => {
    emit(["a v1 1 0 01@0"])
    wait(90s)
    expect ask("BOARDS") == "OK 1\na v1 booting boots=1 gaps=0 stale=0 silent=90s"
    emit(["a v1 1 1 idle@90000"])
    expect ask("BOARDS").starts_with("OK 1\na v1 hung ")
  })
}

test "the second half of a slow declared restart isn't learned from, or said to skip the first" {
  with_server(codes: described_codes, () => {
    emit([
      "a v1 1 0 01@1 10@2 20@3 2F@4 01@5 30@6 A0@7",
      "b v1 1 0 01@1 10@2 20@3 2F@4 01@61000 30@61001 01@61002",
    ])
    expect ask("FAILURES v1") == """
      OK 2
      boots=1 boards=1 after-gap=0 see=b#1 hung after 2F
      boots=1 boards=1 after-gap=1 see=b#2 reset after 30 (PCIe scan)
      """

    emit(["c v1 1 0 01@1 10@2 20@3 2F@4 01@61000 30@61001 A0@61002"])
    expect ask("MODEL v1").contains("required once 10")
  })
}

test "a watchdog's restart leaves the hang as it was, and nothing is learned from it" {
  quiet = each("hang", "+60000")
  with_rack(rack => {
    rack.play("b", [good_boot, "01 10 77", quiet, "2F", good_boot])
    expect ask("FAILURES v1") == "OK 1\nboots=1 boards=1 after-gap=0 see=b#2 unfamiliar 77"
    expect ask("FIRMWARES") == "OK 1\nv1 succeeded=2 learned=1 hung=1 reset=0 unknown=0"
    expect without_dates(ask("BOOT b 2"))
      == "OK 4\nb#2 v1 hung restarts=0 gaps=0\n0ms 01\n10ms 10\n20ms 77"
    expect ask_lines("BOOT b 3")[0].starts_with("b#3 v1 succeeded restarts=0 gaps=1 ")
    expect ask_lines("MODEL v1") == good_boot.words().map(code => "required once {code}")
  })
}

test "each hang that a watchdog ends is a failure" {
  with_rack(rack => {
    rack.play("b", [good_boot, "01 10 20 hang 2F 01 10 20 hang 2F", good_boot])
    expect ask("FAILURES v1") == "OK 1\nboots=2 boards=1 after-gap=1 see=b#3 hung after 20"
  })
}

test "a restart is still declared just within the hang limit, or once a slow boot has gone on" {
  with_rack(rack => {
    rack.play("b", ["01 10 20 +59999 2F", good_boot, "01 10 20 hang 30 2F", good_boot])
    expect without_dates(ask("BOOTS b"))
      == "OK 2\nb#2 v1 succeeded restarts=1 gaps=0\nb#1 v1 succeeded restarts=1 gaps=0"
  })
}

test "a watchdog's second try at a dead board is listed as another hang" {
  with_rack(rack => {
    first_hang = "boots=1 boards=1 after-gap=0 see=b#2 hung after 10"
    rack.play("b", [good_boot, "01 10 hang 2F hang"])
    expect ask("BOARDS").starts_with("OK 1\nb v1 idle boots=2 ")
    expect ask("FAILURES v1") == "OK 1\n{first_hang}"

    rack.play("b", ["2F hang"])
    expect ask("BOARDS").starts_with("OK 1\nb v1 hung boots=3 ")
    expect ask("FAILURES v1")
      == "OK 2\n{first_hang}\nboots=1 boards=1 after-gap=1 see=b#3 unfamiliar 2F"
  })
}

test "a board that never starts again after a good boot is idle, and hasn't failed" {
  with_rack(rack => {
    rack.play("b", [good_boot, "E5 hang"])
    expect ask("BOARDS").starts_with("OK 1\nb v1 idle boots=1 ")
    expect ask("FAILURES v1") == "OK 0"
  })
}

test "a lost heartbeat and a lost start code together hide a hang" {
  with_rack(rack => {
    // The heartbeat would have come 10 ms before the start code.
    rack.play("b", [good_boot, "01 10 20 +70010 lost 10 20 30 40 A0"])
    expect without_dates(ask("BOOTS b"))
      == "OK 2\nb#2 v1 succeeded restarts=0 gaps=1\nb#1 v1 succeeded restarts=0 gaps=0"
    expect ask("FAILURES v1") == "OK 0"
  })
}

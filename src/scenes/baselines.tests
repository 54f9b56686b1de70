// How `baseline=` has FAILURES and GROUP judge by another firmware's good boots.
import server/scenarios
import ./rig { ask, ask_lines, good_boot, quiet_time, skip, with_rack }

with scenarios

test "a baseline shows what a firmware that never booted skipped, and teaches it nothing" {
  with_rack(rack => {
    rack.play("a", [good_boot, skip])
    rack.play("b", [skip, skip], "v2")
    rack.play("c", ["01 10 30 40 hang"], "v2")

    expect ask("FAILURES v2 baseline=v1")
      == "OK 1\nboots=3 boards=2 after-gap=0 see=b#2,c#1 skipped 20"
    expect ask("GROUP c 1 baseline=v1") == """
      OK 5
      boots=3 boards=2 after-gap=0 see=b#2,c#1 skipped 20
      end boots=2 hung after 30
      end boots=1 hung after 40
      board b boots=2 of=2 rate=100.00% unknown=0 see=2,1
      board c boots=1 of=1 rate=100.00% unknown=0 see=1
      """

    expect ask("MODEL v2") == "OK 0"
    expect ask("FAILURES v2") == """
      OK 2
      boots=2 boards=1 after-gap=0 see=b#2 hung after 30
      boots=1 boards=1 after-gap=0 see=c#1 hung after 40
      """
  })
}

test "a baseline shows which codes are familiar, which may repeat and which come first" {
  with_rack(rack => {
    rack.play("a", [good_boot])
    rack.play("b", ["01 10 77 hang ".repeat(4), "01 10 10 hang ".repeat(3)], "v2")
    rack.play("b", ["01 10 30 20 hang ".repeat(2), "01 10 20 hang"], "v2")
    expect ask("FAILURES v2 baseline=v1") == """
      OK 4
      boots=4 boards=1 after-gap=0 see=b#4 unfamiliar 77
      boots=3 boards=1 after-gap=0 see=b#7 repeated 10
      boots=2 boards=1 after-gap=0 see=b#9 reached 30 before 20
      boots=1 boards=1 after-gap=0 see=b#10 hung after 20
      """
  })
}

test "a baseline shows what later passes do, and calls no lost checkpoint skipped" {
  with_rack(rack => {
    rack.play("a", ["01 10 20 2F 01 10 20 30 A0"])
    rack.play("b", ["01 10 20 2F 01 10 30 hang ".repeat(2)], "v2")
    rack.play("c", ["01 10 lost 30 hang"], "v2")
    expect ask("FAILURES v2 baseline=v1") == """
      OK 2
      boots=2 boards=1 after-gap=0 see=b#2 skipped 20 after a restart
      boots=1 boards=1 after-gap=1 see=c#1 hung after 30
      """
  })
}

test "a code that's optional on the baseline isn't skipped, and a firmware can be its own" {
  with_rack(rack => {
    rack.play("a", [good_boot, "01 10 20 25 30 40 A0"])
    rack.play("b", ["01 10 20 25 30 40 A0", "01 10 20 30 hang"], "v2")
    for command in ["FAILURES v2", "FAILURES v2 baseline=v2"] {
      expect ask(command) == "OK 1\nboots=1 boards=1 after-gap=0 see=b#2 skipped 25"
    }

    expect ask("FAILURES v2 baseline=v1")
      == "OK 1\nboots=1 boards=1 after-gap=0 see=b#2 hung after 30"
  })
}

test "a baseline stops blaming a skip once a complete boot of the firmware has made it" {
  with_rack(rack => {
    rack.play("a", [good_boot])
    rack.play("b", [skip, "01 10 30 lost A0"], "v2")
    expect ask("FAILURES v2 baseline=v1") == "OK 1\nboots=1 boards=1 after-gap=0 see=b#1 skipped 20"

    rack.play("b", ["01 10 30 40 A0"], "v2")
    expect ask("FAILURES v2 baseline=v1")
      == "OK 1\nboots=1 boards=1 after-gap=0 see=b#1 hung after 30"
  })
}

test "a baseline's good boots all count, whatever the window" {
  with_rack(rack => {
    rack.play("a", [good_boot])
    rack.play("b", [skip, skip], "v2")
    split = quiet_time()
    rack.play("b", [skip], "v2")

    orders: List<Text> = [
      "since={split} baseline=v1",
      "baseline=v1 since={split}",
      "until={split + 1h} baseline=v1 since={split}",
    ]
    for options in orders {
      expect ask("FAILURES v2 {options}") == "OK 1\nboots=1 boards=1 after-gap=0 see=b#3 skipped 20"
    }

    expect ask("GROUP b 3 baseline=v1 until={split}") == """
      OK 3
      boots=2 boards=1 after-gap=0 see=b#2 skipped 20
      end boots=2 hung after 30
      board b boots=2 of=2 rate=100.00% unknown=0 see=2,1
      """
  })
}

test "a board's boots on the baseline are in none of its counts" {
  with_rack(rack => {
    // The new firmware leaves the last of these unknown.
    rack.play("a", [good_boot, skip, "01 10"])
    rack.play("a", [skip], "v2")
    expect ask("GROUP a 2").ends_with("of=2 rate=50.00% unknown=1 see=2")
    expect ask("GROUP a 4 baseline=v1") == """
      OK 3
      boots=1 boards=1 after-gap=0 see=a#4 skipped 20
      end boots=1 hung after 30
      board a boots=1 of=1 rate=100.00% unknown=0 see=4
      """
  })
}

test "a baseline has to have a complete, successful boot, and be named once where it's allowed" {
  with_rack(rack => {
    rack.play("a", [good_boot, skip])
    rack.play("b", [skip], "v2")
    rack.play("c", ["01 10 lost 30 40 A0"], "lossy")

    missing = [
      "FAILURES v2 baseline=v9",
      "FAILURES v9 baseline=v1",
      "FAILURES v1 baseline=v2",
      "FAILURES v2 baseline=v2",
      "FAILURES v2 baseline=lossy",
      "GROUP a 2 baseline=v2",
      "GROUP a 2 baseline=v9",
      "GROUP c 1 baseline=v1",
    ]
    for command in missing { expect ask(command) == "ERR not-found" }

    bad: List<Text> = [
      "FAILURES v2 baseline=",
      "FAILURES v2 baseline=v1 baseline=v1",
      "FAILURES v2 v1",
      "LOOPS v2 baseline=v1",
      "FIRMWARES baseline=v1",
      "FAILURES v2 baseline",
      "FAILURES v2 baseline={"v".repeat(65)}",
      "FAILURES v2 baseline=v9 since=noon",
      "FAILURES v9 baseline=é",
      "GROUP b 9 baseline=",
      "GROUP b 1 baseline=v1 baseline=v2",
    ]
    for command in bad { expect ask(command) == "ERR bad-command" }
  })
}

test "a command has room for every option at its longest, and a name may have an equals sign" {
  with_rack(rack => {
    board = "b".repeat(64)
    baseline = "v=".repeat(32)
    rack.play("a", [good_boot], baseline)
    rack.play(board, [skip], "v2")

    window = "since=0001-01-01T00:00:00.000000001+08:00 until=9999-01-01T00:00:00.000000001+08:00"
    expect ask_lines("GROUP {board} {"0".repeat(18)}1 {window} baseline={baseline}")[0]
      == "boots=1 boards=1 after-gap=0 see={board}#1 skipped 20"
  })
}

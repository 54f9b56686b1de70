// Which boots `since=` and `until=` choose, in each command that takes them.
import server/scenarios
import ./rig { ask, good_boot, quiet_time, restarting, skip, with_rack }

with scenarios

fn began(board: Str, number: Int) -> Text {
  ask("BOOTS {board} {number}").lines()[1].cut_text("began=").1 else panic("BOOTS gives it")
}

test "a window chooses the failures, however its time is written" {
  with_rack(rack => {
    rack.play("a", [good_boot, skip, skip])
    split = quiet_time()
    rack.play("b", [skip, "01 10 30 01"])

    spellings: List<Text> = ["{split}", "{split + 8h}".replace("Z", "+08:00"), began("b", 1)]
    for time in spellings {
      expect ask("FAILURES v1 until={time}")
        == "OK 1\nboots=2 boards=1 after-gap=0 see=a#3 skipped 20"
      expect ask("FAILURES v1 since={time}")
        == "OK 1\nboots=2 boards=1 after-gap=0 see=b#2 skipped 20"
      expect ask("GROUP a 2 since={time}") == """
        OK 4
        boots=2 boards=1 after-gap=0 see=b#2 skipped 20
        end boots=1 hung after 30
        end boots=1 reset after 30
        board b boots=2 of=2 rate=100.00% unknown=0 see=2,1
        """
    }
  })
}

test "a boot that began just on a bound is counted after it, and not before" {
  with_rack(rack => {
    rack.play("a", [skip])
    rack.play("a", [good_boot])
    split = began("a", 2)
    expect ask("FIRMWARES until={split}")
      .ends_with("succeeded=0 learned=0 hung=1 reset=0 unknown=0")
    expect ask("FIRMWARES since={split}")
      .ends_with("succeeded=1 learned=1 hung=0 reset=0 unknown=0")
    expect ask("GROUP a 1 until={split}").ends_with("boots=1 of=1 rate=100.00% unknown=0 see=1")
    expect ask("GROUP a 1 since={split}").ends_with("boots=0 of=1 rate=0.00% unknown=0 see=-")

    sliver = "since=2020-01-01T00:00:00.000000001Z until=2020-01-01T00:00:00.000000002Z"
    expect ask("FIRMWARES {sliver}") == "OK 0"
    expect ask("GROUP a 1 {sliver}") == "OK 1\nboots=0 boards=0 after-gap=0 see=- skipped 20"
  })
}

test "a loop is listed whole in each window that it touches, but its failures are split" {
  with_rack(rack => {
    rack.play("a", [good_boot, "01 10 01 10"])
    rack.play("b", ["01 10"])
    split = quiet_time()
    rack.play("a", ["01 10", good_boot])
    rack.play("b", ["20 hang"])

    for bound in ["since", "until"] {
      expect ask("LOOPS v1 {bound}={split}") == "OK 1\na#2 undeclared resets=3 last at 10"
    }

    expect ask("LOOPS v1 since={split} until={split + 1s}") == "OK 0"
    expect ask("FAILURES v1 since={split}")
      == "OK 1\nboots=1 boards=1 after-gap=0 see=a#4 reset after 10"
    expect ask("FAILURES v1 until={split}") == """
      OK 2
      boots=2 boards=1 after-gap=0 see=a#3 reset after 10
      boots=1 boards=1 after-gap=0 see=b#1 hung after 20
      """
  })
}

test "the usual number of restarts comes from all the good boots, whatever the window" {
  with_rack(rack => {
    for restarts in [0, 0, 0, 4] { rack.play("a", [restarting(restarts, "01 10 A0")]) }
    split = quiet_time()
    rack.play("a", [restarting(3, "01 10 A0")])
    expect ask("LOOPS v1 since={split}") == "OK 1\na#5 declared resets=3 last at A0"
    expect ask("LOOPS v1 until={split}") == "OK 1\na#4 declared resets=4 last at A0"
  })
}

test "a window leaves out an old fault, and a firmware that has no boot in it" {
  with_rack(rack => {
    rack.play("a", [good_boot, skip])
    rack.play("b", [good_boot], "v0")
    split = quiet_time()
    rack.play("a", [good_boot, good_boot])

    for firmware in ["v1", "v0"] { expect ask("FAILURES {firmware} since={split}") == "OK 0" }
    expect ask("FIRMWARES since={split}")
      == "OK 1\nv1 succeeded=2 learned=2 hung=0 reset=0 unknown=0"
    expect ask("GROUP a 2 since={split}") == """
      OK 2
      boots=0 boards=0 after-gap=0 see=- skipped 20
      board a boots=0 of=2 rate=0.00% unknown=0 see=-
      """
  })
}

test "an open boot puts its firmware in the window where it began" {
  with_rack(rack => {
    rack.play("a", ["01 10 hang"])
    rack.play("b", ["01 10"], "v2")
    rack.play("c", ["hang"], "v3")
    split = began("b", 1)
    expect ask("FIRMWARES until={split}")
      == "OK 1\nv1 succeeded=0 learned=0 hung=1 reset=0 unknown=0"
    expect ask("FIRMWARES since={split}")
      == "OK 1\nv2 succeeded=0 learned=0 hung=0 reset=0 unknown=0"
    expect ask("FIRMWARES").starts_with("OK 3\n")
  })
}

test "a bad window is a bad command, and a good one doesn't hide an unknown firmware" {
  with_rack(rack => {
    rack.play("a", [good_boot])
    time = quiet_time()
    expect ask("FAILURES v9 since={time}") == "ERR not-found"
    expect ask("FIRMWARES until=2020-01-02T00:00:00Z since=2020-01-01T00:00:00Z") == "OK 0"

    commands: List<Text> = [
      "FAILURES v1 since=2027-01-07T18:00:00",
      "LOOPS v1 until=2027-02-30T00:00:00Z",
      "FIRMWARES since={time} since={time}",
      "FAILURES v1 since={time} until={time}",
      "FAILURES v1 from={time}",
      "FAILURES v9 from={time}",
      "GROUP a",
      "GROUP a since={time}",
      "GROUP a 1 from={time}",
    ]
    for command in commands { expect ask(command) == "ERR bad-command" }
  })
}

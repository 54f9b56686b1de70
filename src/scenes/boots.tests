// How datagrams become boots, as BOARDS, BOOTS, BOOT and STATUS show them.
import server/scenarios { wait }
import ../main { with_server }
import ./rig { ask, described_codes, emit, without_dates }

with scenarios

test "boards are listed once they're heard, and bad datagrams are counted" {
  with_server(() => {
    emit(["b v2 1 0 idle@5", "a v1 1 0 01@5", "nonsense"])
    expect ask("BOARDS") == """
      OK 2
      a v1 booting boots=1 gaps=0 stale=0 silent=0s
      b v2 idle boots=0 gaps=0 stale=0 silent=0s
      """
    expect ask("STATUS") == "OK 1\nreceived=3 saved=2 malformed=1 dropped=0"
  })
}

test "reordered and repeated datagrams make one whole boot, across a declared restart" {
  with_server(codes: described_codes, () => {
    emit(["a v1 1 3 30@140 A0@190", "a v1 1 0 01@100 2F@110", "a v1 1 0 01@100 2F@110"])
    emit(["a v1 1 2 01@130"])
    expect without_dates(ask("BOOT a 1")) == """
      OK 7
      a#1 v1 succeeded restarts=1 gaps=0
      0ms 01
      10ms 2F
      declared restart
      30ms 01
      40ms 30 (PCIe scan)
      90ms A0
      """
    for command in ["BOOT a 2", "BOOT a 0", "BOOTS b"] { expect ask(command) == "ERR not-found" }
  })
}

test "a lost datagram becomes a gap even if nothing more arrives" {
  with_server(() => {
    emit(["a v1 1 0 01@1", "a v1 1 2 A0@3 01@4"])
    wait(3s)
    expect without_dates(ask("BOOTS a"))
      == "OK 2\na#2 v1 booting restarts=0 gaps=0\na#1 v1 succeeded restarts=0 gaps=1"
    expect without_dates(ask("BOOTS a 1")) == "OK 1\na#1 v1 succeeded restarts=0 gaps=1"
  })
}

test "resets are unknown if the adapter's clock starts again with each boot" {
  with_server(() => {
    emit([
      "b v1 1 0 01@0 10@10 20@20 30@30 40@40 A0@50",
      "b v1 1 6 01@0 10@10",
      "b v1 1 8 01@0 10@10",
      "b v1 1 10 01@0 10@10",
      "b v1 1 12 01@0 10@10 20@20 30@30 40@40 A0@50",
    ])
    expect ask("FIRMWARES") == "OK 1\nv1 succeeded=2 learned=1 hung=0 reset=0 unknown=3"
    for command in ["FAILURES v1", "LOOPS v1"] { expect ask(command) == "OK 0" }
  })
}

// What MODEL and ORDER show to have been learned.
import server/scenarios { wait }
import ../main { with_server }
import ./rig { ask, described_codes, emit, with_rack }

with scenarios

test "each firmware learns from its own complete, successful boots, on any board" {
  with_server(codes: described_codes, () => {
    emit([
      "a v1 1 0 01@1 10@2 20@3 30@4 A0@5",
      "b v1 1 0 01@1 20@2 10@3 15@4 30@5 30@6 A0@7",
      "c v1 1 0 01@1 30@2",
      "c v1 1 3 10@4 A0@5 01@6",
      "c v1 1 6 idle@70000",
      "d v2 1 0 01@1 30@2 10@3 A0@4",
    ])
    wait(3s)
    expect ask("FIRMWARES") == """
      OK 2
      v1 succeeded=3 learned=2 hung=1 reset=0 unknown=0
      v2 succeeded=1 learned=1 hung=0 reset=0 unknown=0
      """
    expect ask("MODEL v1") == """
      OK 6
      required once 01
      required once 10
      required once 20
      optional once 15
      required repeats 30 (PCIe scan)
      required once A0
      """
    expect ask("ORDER v1 10") == "OK 2\nfollows 01\nprecedes 15 30 A0"
    expect ask("ORDER v2 10") == "OK 2\nfollows 01 30\nprecedes A0"
    for command in ["MODEL v3", "ORDER v1 77"] { expect ask(command) == "ERR not-found" }
  })
}

test "MODEL may list codes against their learned order, which ORDER gives" {
  with_rack(rack => {
    rack.play("b", ["01 11 12 13 20 A0", "01 20 30 A0"])
    expect ask("MODEL v1") == """
      OK 7
      required once 01
      optional once 11
      optional once 12
      optional once 30
      optional once 13
      required once 20
      required once A0
      """
    expect ask("ORDER v1 20") == "OK 2\nfollows 01 11 12 13\nprecedes 30 A0"
  })
}

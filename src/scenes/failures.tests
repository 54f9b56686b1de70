// How FAILURES groups boots by their first departure.
import server/scenarios { wait }
import ../main { with_server }
import ./rig { ask, described_codes, emit, good_boot, skip, with_rack }

with scenarios

const first_pass = "01 10 15 20 2F"
const good_two_pass_boot = "{first_pass} 01 10 15 20 30 A0"

test "failures are grouped by first departure, and regrouped as more is learned" {
  with_server(codes: described_codes, () => {
    emit([
      "a v1 1 0 01@1 30@2 01@3 30@9 01@70000 10@70001 30@70002 A0@70003",
      "b v1 1 0 01@1 30@2",
      "b v1 1 2 idle@70000",
      "lossy v1 1 0 01@1",
      "lossy v1 1 2 30@3",
      "lossy v1 1 3 idle@70000",
      "busy v1 1 0 01@1 30@2",
      "other v2 1 0 01@1 30@2 01@3",
      "other v2 1 3 idle@70000",
    ])
    wait(3s)
    expect ask("FAILURES v1") == """
      OK 2
      boots=3 boards=2 after-gap=0 see=a#2,b#1 skipped 10
      boots=1 boards=1 after-gap=1 see=lossy#1 hung after 30 (PCIe scan)
      """

    emit(["busy v1 1 2 A0@3"])
    expect ask("FAILURES v1") == """
      OK 2
      boots=3 boards=3 after-gap=1 see=a#2,b#1,lossy#1 hung after 30 (PCIe scan)
      boots=1 boards=1 after-gap=0 see=a#1 reset after 30 (PCIe scan)
      """
  })
}

test "a report names each kind of wrong step" {
  with_server(() => {
    emit(["a v1 1 0 01@1 10@2 20@3 A0@4", "b v1 1 0 01@1 20@2 10@3 01@4 10@5 10@6 01@7 77@8 01@9"])
    expect ask("FAILURES v1") == """
      OK 3
      boots=1 boards=1 after-gap=0 see=b#1 reached 20 before 10
      boots=1 boards=1 after-gap=0 see=b#2 repeated 10
      boots=1 boards=1 after-gap=0 see=b#3 unfamiliar 77
      """
  })
}

test "a report counts every failure, over several pages" {
  with_server(() => {
    emit(["a v1 1 0{" 01@1".repeat(251)}"])
    expect ask("FAILURES v1") == "OK 1\nboots=250 boards=1 after-gap=0 see=a#250 reset after 01"
  })
}

test "a skip after a declared restart isn't a plain hang" {
  with_rack(rack => {
    rack.play("b", [good_two_pass_boot, "{first_pass} 01 10 20 hang"])
    expect ask("FAILURES v1")
      == "OK 1\nboots=1 boards=1 after-gap=0 see=b#2 skipped 15 after a restart"
  })
}

test "a later pass can be out of order, and a plain hang is the same in any pass" {
  with_rack(rack => {
    rack.play("b", [
      good_two_pass_boot,
      "{first_pass} 01 15 10 20 hang",
      "{first_pass} 01 10 15 20 hang",
      "01 10 15 20 hang",
    ])
    expect ask("FAILURES v1") == """
      OK 2
      boots=2 boards=1 after-gap=0 see=b#4 hung after 20
      boots=1 boards=1 after-gap=0 see=b#2 reached 15 before 10 after a restart
      """
  })
}

test "a code that one good later pass lacks is still required of the first pass" {
  with_rack(rack => {
    good_boots: List<Text> = [good_two_pass_boot, "{first_pass} 01 10 20 30 A0", good_two_pass_boot]
    rack.play("b", [good_boots.join(" "), "{first_pass} 01 10 20 hang", "01 10 20 hang"])
    expect ask("FAILURES v1") == """
      OK 2
      boots=1 boards=1 after-gap=0 see=b#4 hung after 20
      boots=1 boards=1 after-gap=0 see=b#5 skipped 15
      """
  })
}

test "a departure of the whole boot stands over one of its pass at the same checkpoint" {
  with_rack(codes: described_codes, rack => {
    rack.play("b", ["01 10 20 2F 01 10 20 30 40 A0", "01 10 20 2F 01 10 20 40 hang"])
    expect ask("FAILURES v1") == "OK 1\nboots=1 boards=1 after-gap=0 see=b#2 skipped 30 (PCIe scan)"
  })
}

test "a checkpoint that's lost from a later pass isn't called skipped" {
  with_rack(rack => {
    rack.play("b", [
      good_two_pass_boot,
      "{first_pass} 01 10 lost 20 hang",
      good_two_pass_boot,
      "{first_pass} 01 10 20 lost 30 hang",
    ])
    expect ask("FAILURES v1") == """
      OK 2
      boots=1 boards=1 after-gap=1 see=b#2 hung after 20
      boots=1 boards=1 after-gap=0 see=b#4 reached 20 before 15 after a restart
      """
  })
}

test "a gap after a hang turns its skip into a code out of order" {
  with_rack(rack => {
    rack.play("b", [good_boot, "E5 hang", skip])
    expect ask("FAILURES v1") == "OK 1\nboots=1 boards=1 after-gap=0 see=b#2 skipped 20"

    rack.play("b", ["lost 10 20 30 40 A0"])
    expect ask("FAILURES v1") == "OK 1\nboots=1 boards=1 after-gap=0 see=b#2 reached 30 before 20"
  })
}

// Which boots SLOWER compares, and which stages it lists.
import server/scenarios
import ../main { with_server }
import ./rig { ask, described_codes, emit, good_boot, with_rack, Course }

with scenarios

const slow_behind_25 = "01 10 20 25 +5000 30 40 A0 "
const slower_20 = "OK 1\nboards=1 worst=b:500->5010ms stage 20"

type BootCount = Int where 1 <= it <= 6
data Stint { board: Bool, firmware: Bool, boots: BootCount, last: Course }
type Stints = List<Stint> where it.size <= 8

fn good_boot_taking(ms_in_20: Int) -> Text { "01 10 20 +{ms_in_20} 30 40 A0 " }

// A datagram of five good boots, from number `first`, in each of which the PCIe scan takes `ms`.
fn five_boots(board: Str, firmware: Str, first: Int, ms: Int) -> Text {
  var text = "{board} {firmware} 1 {3 * (first - 1)}"
  for number in first..first + 5 {
    at = number * 1000
    text.add(" 01@{at} 30@{at + 5} A0@{at + 5 + ms}")
  }

  text
}

test "a board is compared with its own earlier boots, on the same firmware or another" {
  with_server(codes: described_codes, () => {
    emit([five_boots("a", "v1", 1, 100), five_boots("always-slow", "v1", 1, 800)])
    expect ask("SLOWER v1") == "ERR not-found"

    emit([five_boots("a", "v1", 6, 150), five_boots("always-slow", "v1", 6, 800)])
    expect ask("SLOWER v1") == "OK 1\nboards=1 worst=a:100->150ms stage 30 (PCIe scan)"

    emit([five_boots("a", "v2", 11, 200), five_boots("always-slow", "v2", 11, 990)])
    expect ask("SLOWER v2") == "ERR not-found"
    expect ask("SLOWER v2 v1")
      == "OK 1\nboards=2 worst=always-slow:800->990ms,a:150->200ms stage 30 (PCIe scan)"
    expect ask("SLOWER v2 v0") == "ERR not-found"
  })
}

test "without a baseline, a board's earliest 20 boots are compared with its latest 20" {
  with_rack(rack => {
    for (ms, boots) in [(100, 11), (900, 39), (120, 11)] {
      rack.play("b", [good_boot_taking(ms).repeat(boots)])
    }

    expect ask("SLOWER v1") == "OK 1\nboards=1 worst=b:100->120ms stage 20"
  })
}

test "stages go by the most time that a board lost, and each names its five worst boards" {
  with_rack(rack => {
    for board in "a b c d e f".words() { rack.play(board, [good_boot_taking(100).repeat(5)]) }
    rack.play("a", ["01 10 +900 20 +200 30 40 A0 ".repeat(5)])
    for (board, ms) in [("b", 210), ("c", 220), ("d", 230), ("e", 240), ("f", 250)] {
      rack.play(board, [good_boot_taking(ms).repeat(5)])
    }

    expect ask("SLOWER v1") == """
      OK 2
      boards=1 worst=a:10->900ms stage 10
      boards=6 worst=f:100->250ms,e:100->240ms,d:100->230ms,c:100->220ms,b:100->210ms stage 20
      """
  })
}

test "a delay behind a new checkpoint is seen, and dropping that checkpoint isn't one" {
  with_rack(rack => {
    rack.play("b", [good_boot_taking(500).repeat(10)])
    rack.play("b", [slow_behind_25.repeat(10)], "v2")
    rack.play("b", [good_boot_taking(5010).repeat(10)], "v3")
    for command in ["SLOWER v2 v1", "SLOWER v3 v1"] { expect ask(command) == slower_20 }
    expect ask("SLOWER v3 v2") == "OK 0"
  })
}

test "a delay behind a new checkpoint is seen without a baseline too" {
  with_rack(rack => {
    rack.play("b", [good_boot_taking(500).repeat(10), slow_behind_25.repeat(10)])
    expect ask("SLOWER v1") == slower_20
  })
}

test "SLOWER finds nothing until some board has enough good boots for both samples" {
  with_rack(rack => {
    rack.play("a", ["{good_boot} ".repeat(10)])
    rack.play("a", ["{good_boot} ".repeat(4)], "v2")
    rack.play("b", ["{good_boot} ".repeat(9)], "v2")
    for command in ["SLOWER v2 v1", "SLOWER v2"] { expect ask(command) == "ERR not-found" }
    expect ask("SLOWER v1") == "OK 0"

    for board in ["a", "b"] { rack.play(board, [good_boot], "v2") }
    for command in ["SLOWER v2 v1", "SLOWER v2", "SLOWER v1"] { expect ask(command) == "OK 0" }
  })
}

test "SLOWER only answers if it has compared some board with itself" (stints: Stints) {
  with_rack(rack => {
    var good = Map<(Bool, Bool), Int>()
    for stint in stints {
      played = "{good_boot} ".repeat(stint.boots) + stint.last.codes
      rack.play("{stint.board}", [played], "{stint.firmware}")
      good.get_or_insert((stint.board, stint.firmware), 0) += stint.boots
        + Int(stint.last is :whole)
    }

    for firmware in [false, true] {
      counts = [false, true].map(
        board => (good.get((board, firmware)) else 0, good.get((board, not firmware)) else 0)
      )
      expect ask("SLOWER {firmware}")
        == if counts.any(it => it.0 >= 10) { "OK 0" } else { "ERR not-found" }
      expect ask("SLOWER {firmware} {not firmware}")
        == if counts.any(it => it.0 >= 5 and it.1 >= 5) { "OK 0" } else { "ERR not-found" }
    }
  })
}

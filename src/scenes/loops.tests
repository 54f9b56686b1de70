// Which runs of resets, and which boots of many restarts, LOOPS lists.
import server/scenarios
import ../main { with_server }
import ./rig { ask, ask_lines, described_codes, emit, good_boot, restarting, with_rack }

with scenarios

const resetting = "01 10 20"
const lossy_reset = "01 lost 20"

table Ending    | last_pass: Str  | last_code: Str {
  success       | "01 10 A0"      | "A0"
  lossy_success | "01 lost 10 A0" | "A0"
  hang          | "01 10 hang"    | "10"
}

type Restarts = Int where 0 <= it <= 7
type Night = List<(Restarts, Ending)> where 1 <= it.size <= 6

test "loops are reported while they're still going" {
  with_server(codes: described_codes, () => {
    emit(["a v1 1 0{" 01@1 30@1".repeat(6)}", "b v1 1 0{" 01@1 2F@1".repeat(4)}"])
    expect ask("LOOPS v1") == """
      OK 2
      a#1 undeclared resets=5 last at 30 (PCIe scan)
      b#1 declared resets=3 last at 2F
      """
  })
}

test "one lost checkpoint doesn't hide a reset loop" {
  with_rack(rack => {
    rack.play("b", [resetting, resetting, lossy_reset, resetting, resetting, good_boot])
    expect ask("LOOPS v1") == "OK 1\nb#1 undeclared resets=4 last at 20"
    expect ask_lines("BOOT b 3")[0].starts_with("b#3 v1 unknown ")
    expect ask("FAILURES v1") == "OK 1\nboots=4 boards=1 after-gap=1 see=b#5 reset after 20"
  })
}

test "unknown boots don't make, begin or end a loop, and a success still ends a run" {
  with_rack(rack => {
    rack.play("a", [resetting, lossy_reset, resetting, good_boot])
    rack.play("b", [lossy_reset, resetting, lossy_reset, lossy_reset, resetting, resetting])
    rack.play("b", ["01 10 lost", good_boot])
    rack.play("c", [resetting, resetting, lossy_reset, good_boot, resetting, resetting, good_boot])
    expect ask("LOOPS v1") == "OK 1\nb#2 undeclared resets=3 last at 20"
  })
}

test "a declared loop's resets are all counted, even once the boot is too long to keep" {
  with_server(() => {
    for first in 0..3000 by 200 { emit(["a v1 1 {first}{" 01@1 2F@1".repeat(100)}"]) }
    expect ask("LOOPS v1") == "OK 1\na#1 declared resets=1499 last at 2F"
  })
}

test "one lucky boot doesn't hide later loops, and is a loop itself" {
  with_rack(rack => {
    rack.play("b", [
      "01 10 A0",
      "01 10 A0",
      restarting(20, "01 10 A0"),
      restarting(5, "01 10 hang"),
    ])
    expect ask("LOOPS v1")
      == "OK 2\nb#3 declared resets=20 last at A0\nb#4 declared resets=5 last at 10"
    expect ask("FAILURES v1") == "OK 1\nboots=1 boards=1 after-gap=0 see=b#4 hung after 10"
  })
}

test "the usual number of restarts is the lower of the middle two" {
  with_rack(rack => {
    rack.play("b", [[1, 2, 4, 5].map(restarts => restarting(restarts, "01 10 A0")).join(" ")])
    expect ask("LOOPS v1") == "OK 1\nb#4 declared resets=5 last at A0"
  })
}

test "a firmware's successful loops are all listed, over several pages, and no other's" {
  with_server(() => {
    one = " 01@1 2F@1".repeat(3) + " 01@1 A0@1"
    for first in 0..960 by 160 { emit(["a v1 1 {first}{" 01@1 A0@1".repeat(80)}"]) }
    for first in 0..960 by 160 { emit(["b v1 1 {first}{one.repeat(20)}"]) }
    emit(["c v2 1 0{one}", "d v0 1 0{one}"])
    expect ask("LOOPS v1").lines()[1..].join(", ")
      == List.filled_by(120, at => "b#{at + 1} declared resets=3 last at A0").join(", ")
    expect ask("LOOPS v2") == "OK 0" and ask("LOOPS v3") == "ERR not-found"
  })
}

test "the declared loops are the boots with three more restarts than the median" (night: Night) {
  good = night.filter(it => it.1 is :success).map(it => it.0).sorted()
  usual = if good.is_empty() { 0 } else { good[(good.size - 1) / 2] }
  var expected = List<Text>()
  for index, (restarts, ending) in night {
    if restarts >= usual + 3 {
      expected.push("b#{index + 1} declared resets={restarts} last at {ending.last_code}")
    }
  }

  with_rack(rack => {
    rack.play("b", [
      night.map(((restarts, ending)) => restarting(restarts, ending.last_pass)).join(" "),
    ])
    expect ask("LOOPS v1").lines()[1..].sorted().join(", ") == expected.join(", ")
  })
}

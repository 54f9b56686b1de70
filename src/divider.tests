import ./helpers

// Plays a script, with a checkpoint each millisecond, and lists the boots. "+N" lets N ms pass, and
// "flash" changes the firmware.
fn divide(script: Str) -> Text {
  lab = helpers.lab()
  var divider = Divider(), found = List<Boot>(), at = 0
  var firmware: Name = "v1"
  for word in script.words() {
    if word.starts_with("+") {
      at += word.to_int() else panic("bad script")
      continue
    }

    if word == "flash" {
      firmware = "v2"
      continue
    }

    event: Event = match word {
      "gap" => :gap(1)
      "idle" => :idle(at)
      "new" => :new_session(2)
      else => {
        at += 1
        :checkpoint(firmware, Checkpoint {
          code: terms.parse_code(word) else panic("bad code"),
          at,
        })
      }
    }

    found += divider.apply(event, lab, Moment.epoch())
  }

  if divider.current() is some(boot) { found.push(boot) }
  expect found.map(boot => boot.number) == List.filled_by(found.size, i => i + 1)
  found.map(boot => "{helpers.shown(boot.steps)}: {boot.outcome.name}").join(", ")
}

test "a boot runs from a start code to a success, or to the next start" {
  expect divide("01 10 A0 01 10 01") == "01 10 A0: succeeded, 01 10: reset, 01: booting"
  expect divide("01 E5 A0 A0 30 2F +99999 idle 01") == "01 A0: succeeded, 01: booting"
}

test "a declared restart stays in the boot, and each declaration covers one restart" {
  expect divide("01 2F 01 2F 30 idle 01 A0") == "01 2F restart 01 2F 30 restart 01 A0: succeeded"
  expect divide("01 2F 01 01") == "01 2F restart 01: reset, 01: booting"
}

test "a board that's quiet for the limit has hung, unless it goes on" {
  expect divide("01 10 +59999 idle") == "01 10: booting"
  expect divide("01 10 +60000 idle") == "01 10: hung"
  expect divide("01 10 +60000 01") == "01 10: hung, 01: booting"
  expect divide("01 10 +60000 idle A0") == "01 10 A0: succeeded"
  expect divide("01 2F +60000 01 A0") == "01 2F: hung, gap 01 A0: succeeded"
}

test "a restart code after a hang is in no boot, and the next boot isn't whole" {
  hung = "01 10 +60000 {each("", "idle", "E5", "flash")}"
  expect divide("{hung} 2F") == "01 10: hung"
  expect divide("{hung} 2F +60000 idle 01 A0") == "01 10: hung, gap 01 A0: succeeded"
  expect divide("{hung} 2F A0") == "01 10: hung, gap A0: succeeded"
  expect divide("{hung} 2F 2F 01 A0") == "01 10: hung, gap 2F restart 01 A0: succeeded"
}

test "a watchdog ends a slow declared restart, but quiet straight after a gap still isn't a hang" {
  expect divide("01 2F +60000 2F 01") == "01 2F: hung, gap 01: booting"
  expect divide("01 gap +60000 2F 01") == "01 gap 2F restart 01: booting"
}

test "a watchdog's code that an earlier version saved as a declaration has the same effect" {
  code: u16 = each(0x01, 0x10, 0x2f, 0xa0)
  event: Event = :checkpoint("v1", Checkpoint { code, at: 1 })
  expect Divider { next_start: :declared }.after(event, helpers.lab(), Moment.epoch())
    == Divider { next_start: :uncertain }.after(event, helpers.lab(), Moment.epoch())
}

test "a gap never makes a hang or a reset" {
  expect divide("01 10 gap +60000 idle") == "01 10 gap: booting"
  expect divide("01 10 gap +60000 01 A0") == "01 10 gap: unknown, gap 01 A0: succeeded"
  expect divide("01 gap 30 01 01") == "01 gap 30: unknown, gap 01: reset, 01: booting"
  expect divide("01 gap 2F 01 A0") == "01 gap 2F restart 01 A0: succeeded"
}

test "a boot whose beginning may have been lost starts with a gap" {
  expect divide("30 A0") == "gap 30 A0: succeeded"
  expect divide("01 A0 gap 30") == "01 A0: succeeded, gap 30: booting"
  expect divide("01 A0 {each("gap", "new")} 01") == "01 A0: succeeded, gap 01: booting"
}

test "the boot after a hang is whole, unless the hung one may have declared a restart" {
  expect divide("01 2F 01 30 +60000 01 A0") == "01 2F restart 01 30: hung, 01 A0: succeeded"
  expect divide("01 gap 30 +60000 01 A0") == "01 gap 30: hung, gap 01 A0: succeeded"
  expect divide("gap 01 30 +60000 01 A0") == "gap 01 30: hung, 01 A0: succeeded"
}

test "a hang is kept when the power cycle after it is lost" {
  expect divide("01 10 +60000 idle {each("gap", "new")} 30 A0")
    == "01 10 gap: hung, gap 30 A0: succeeded"
}

test "a boot doesn't span two sessions, clocks or firmwares" {
  expect divide("01 new A0") == "01 gap: unknown, gap A0: succeeded"
  expect divide("01 2F flash 01 A0") == "01 2F: unknown, gap 01 A0: succeeded"
  expect divide("01 flash A0") == "01: unknown, gap A0: succeeded"

  var divider = Divider()
  late = Checkpoint { code: 0x01, at: 9 }
  early = Checkpoint { code: 0xa0, at: 8 }
  _ = divider.apply(:checkpoint("v1", late), helpers.lab(), Moment.epoch())
  expect divider.apply(:checkpoint("v1", early), helpers.lab(), Moment.epoch()).size == 2
}

test "a boot that never stops sending has hung, and keeps its first steps and its last" {
  kept = "01" + " 10".repeat(max_steps - 1)
  expect divide(kept) == "{kept}: booting"
  expect divide("{kept} 20 30 01") == "{kept} gap 30: hung, 01: booting"
  expect divide("{kept} 2F 01 A0") == "{kept} gap A0: succeeded"
}

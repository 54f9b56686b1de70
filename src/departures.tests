import ./boots { Step }
import ./helpers { boot, both_trained }

// 15 is optional, and 20 may repeat.
fn judge(script: Str, outcome: boots.Outcome = :hung) -> Finding? {
  models = both_trained(["01 10 15 20 20 30 A0", "01 10 20 2F restart 01 10 20 30 A0"])
  first_departure(Judge(models), boot(script, outcome))
}

fn exactly(departure: Departure) -> Finding { Finding { departure, is_after_gap: false } }
fn after_gap(departure: Departure) -> Finding { Finding { departure, is_after_gap: true } }

test "a boot that was normal until it ended departs at its end" {
  expect judge("01 10 20 20 20") == exactly(:hung_after(0x20))
  expect judge("01 10 20 2F restart 01 10", :reset) == exactly(:reset_after(0x10))
  expect judge("01 10 gap") == exactly(:hung_after(0x10))
}

test "the earliest departure is the one that's reported" {
  expect judge("01 30 77") == exactly(:skipped(0x10))
  expect judge("01 77 30") == exactly(:unfamiliar(0x77))
  expect judge("01 10 10 30") == exactly(:repeated(0x10))
  expect judge("01 20 10") == exactly(:out_of_order(0x20, 0x10))
  expect judge("01 10 20 30 15") == exactly(:out_of_order(0x20, 0x15))
}

test "a checkpoint that may be in a gap isn't skipped" {
  expect judge("01 gap 30") == after_gap(:hung_after(0x30))
  expect judge("gap 01 30") == after_gap(:hung_after(0x30))
  expect judge("01 20 gap 30") == exactly(:out_of_order(0x20, 0x10))
}

test "a repeat counts only if no restart can be hidden in between" {
  expect judge("01 10 gap 10") == after_gap(:hung_after(0x10))
  expect judge("01 gap 10 10") == after_gap(:repeated(0x10))
}

test "each later pass is judged by itself, but a gap anywhere rules out a skip" {
  skip = "01 10 20 2F restart 01 20 2F restart 01 10"
  expect judge(skip) == exactly(:after_restart(:skipped(0x10)))
  expect judge("{skip} gap") == exactly(:after_restart(:out_of_order(0x20, 0x10)))
  expect judge("01 10 20 2F restart 01 10 20 2F restart 01 20", :reset)
    == exactly(:after_restart(:skipped(0x10)))
  expect judge("01 10 gap 2F restart 01 20") == after_gap(:hung_after(0x20))
}

fn blame(script: Str, baseline: Str, own: [Text]) -> Departure? {
  models = both_trained([baseline]).loosened_by(both_trained(own))
  first_departure(Judge(models), boot(script, :hung))?.departure
}

test "a baseline blames nothing that one of the firmware's own good boots did" {
  cases: List<(Text, Departure)> = [
    ("01 10 77 20 30", :unfamiliar(0x77)),
    ("01 10 10 20 30", :repeated(0x10)),
    ("01 10 30", :skipped(0x20)),
    ("01 20 10 30", :out_of_order(0x20, 0x10)),
    ("01 10 20 30 2F restart 01 20 30", :after_restart(:skipped(0x10))),
    ("01 10 20 30 2F restart 01 20 10 30", :after_restart(:out_of_order(0x20, 0x10))),
  ]
  baseline = "01 10 20 30 2F restart 01 10 20 30 A0"
  for (script, departure) in cases {
    expect blame(script, baseline, own: []) == departure
    expect blame(script, baseline, own: [baseline]) == departure
    expect blame(script, baseline, own: [baseline, "{script} A0"]) == :hung_after(0x30)
  }
}

test "a baseline still blames a later step that no good boot took" {
  expect blame("01 77 20 40", "01 10 20 30 40 A0", own: ["01 77 20 30 40 A0"]) == :skipped(0x30)
}

test "a firmware's own good boots add no requirement or ordering to a baseline" {
  failed = each("01 30", "01 20 10 30", "01 10 20 2F restart 01 30")
  expect blame(failed, "01 30 A0", own: ["01 10 20 2F restart 01 10 30 A0"]) == :hung_after(0x30)
}

expect judge("01 77", each(:booting, :succeeded, :unknown)) is none

expect first_departure(Judge(both_trained([])), boot("01 10 10", :hung))
  == exactly(:hung_after(0x10))

type Few = u16 where 2 <= it <= 6

test "a boot that did as a good one did only departs at its end, whatever is lost" (
  first: List<Few?>,
  rest: List<List<Few?>>,
  losses: List<Bool>,
) {
  scripts: List<Text> = ([first] + rest).map(run => {
    words: List<Text> = run.map(code => code.map(number => "{number}") else "2F restart 01")
    "01 {words.join(" ")} A0"
  })

  models = both_trained(scripts)
  for script in scripts {
    var lossy = boot(script, :hung)
    for at, is_lost in losses.first_items(lossy.steps.size - 1) {
      if is_lost { lossy.steps[at] = :gap }
    }

    expect first_departure(Judge(models), lossy)?.departure == :hung_after(0xa0)
  }
}

import ./helpers { boot, both_trained, trained }

test "one boot that differs is enough to unlearn an ordering or a requirement" {
  var model = trained(["01 10 20 30 A0"])
  expect model.order.holds(0x10, 0x20) and not model.order.holds(0x20, 0x10)
  expect model.required == [0x01, 0x10, 0x20, 0x30, 0xa0]

  model.learn(boot("01 20 10 A0"))
  for _ in 0..10 { model.learn(boot("01 10 20 30 A0")) }
  expect not model.order.holds(0x10, 0x20) and not model.order.holds(0x20, 0x10)
  expect model.order.holds(0x20, 0x30)
  expect model.required == [0x01, 0x10, 0x20, 0xa0]
}

test "codes that never met have no order" {
  model = trained(["01 10 A0", "01 20 A0"])
  expect not model.order.holds(0x10, 0x20) and not model.order.holds(0x20, 0x10)
}

test "a declared restart makes no repeats, and a loop does" {
  model = trained(["01 10 2F restart 01 10 20 21 20 21 A0"])
  expect model.repeating.keys() == [0x20, 0x21]
  expect model.order.holds(0x01, 0x10) and model.order.holds(0x20, 0x21)
}

test "nothing is learned from a failure, or from a boot with a gap" {
  var model = trained(["01 10 20 A0"])
  model.learn(each(boot("01 gap 20 10 A0"), boot("01 20 10", :hung), boot("01 20", :reset)))
  expect model == trained(["01 10 20 A0"])
}

test "later passes are learned together, and apart from the first" {
  scripts: List<Text> = [
    "01 10 20 2F restart 01 20 10 2F restart 01 20 30 A0",
    "01 15 2F restart 01 20 A0",
    "01 A0",
  ]
  later = both_trained(scripts).later
  expect later.required == [0x01, 0x20] and not later.known.has(0x15)
  expect later.order.holds(0x20, 0x10) and not later.order.holds(0x10, 0x30)
}

test "no later pass is learned from a failure, a boot with a gap or one with no restart" {
  var later = Model()
  later.learn_later_passes(
    each(boot("01 2F restart 01", :hung), boot("01 gap 2F restart 01 A0"), boot("01 A0"))
  )
  expect later == Model()
}

test "a full model still unlearns, and never learns an ordering that an earlier boot broke" {
  var order = Orderings()
  order.observe(List.filled_by(1100, i => u16(i)))
  expect order.is_full() and order.holds(1, 2) and not order.holds(1098, 1099)
  order.observe([1099, 1098, 2, 1])
  expect not order.holds(1, 2) and not order.holds(2, 1) and not order.holds(1099, 1098)
}

test "a baseline keeps no ordering that a full model's boots broke without its knowing" {
  var baseline = Orderings(), own = Orderings()
  baseline.observe([1, 2, 1099, 1098])
  own.observe(List.filled_by(1100, i => u16(i)))
  order = baseline.loosened_by(own)
  expect order.holds(1, 2) and not order.holds(1099, 1098) and not order.holds(2, 3)
}

type Few = u16 where 2 <= it <= 6

test "the model is just what all the boots agree on" (first: List<Few>, rest: List<List<Few>>) {
  runs = [first] + rest
  model = trained(runs.map(run => "01 {run.map(code => "{code}").join(" ")} A0"))
  for a in u16(2)..=6 {
    expect model.required.has(a) == runs.all(run => run.has(a))
    expect model.repeating.has(a) == runs.any(run => run.count(code => code == a) > 1)
    for b in u16(2)..=6 {
      with_both = runs.filter(run => a != b and run.has(a) and run.has(b))
      is_obeyed = with_both.all(run => run.first_where(code => code == a or code == b) == a)
      expect model.order.holds(a, b) == (with_both.size > 0 and is_obeyed)
    }
  }
}

import ./helpers { trained }

type Few = u16 where 2 <= it <= 6

// A false alarm wouldn't change an answer, but would bring the slow search back.
test "a code is in turn just if it breaks no ordering" (good: List<List<Few>>, reached: List<Few>) {
  model = trained(good.map(run => run.map(code => "{code}").join(" ")))
  index = OrderIndex(model)
  var marks = Bits()
  for code in reached { index.mark(edit marks, code) }

  for code in u16(2)..=6 {
    is_early = model.required.any(
      needed => model.order.holds(needed, code) and reached.all(other => other != needed)
    )
    is_late = reached.any(earlier => model.order.holds(code, earlier))
    expect index.is_in_turn(code, marks) == (not is_early and not is_late)
  }
}

import ../helpers

type Stage = Int where 2 <= it <= 4
type Passes = List<List<Stage>> where it.size <= 3 and it.all(pass => pass.size <= 4)

data Saved { board: Bool, firmware: Bool, later_passes: Passes, succeeds: Bool }
type History = List<Saved> where it.size <= 12

test "catching up on saved boots gives the models that learning as they came did" (
  history: History,
) {
  var state = State {}
  for index, saved in history {
    passes = saved.later_passes.map(pass => "2F restart 01 {pass.map(it => "{it}").join(" ")}")
    outcome: boots.Outcome = if saved.succeeds { :succeeded } else { :hung }
    firmware: Name = "{saved.firmware}"
    if not state.firmwares.has(firmware) {
      state.firmwares.insert(firmware, Tally {})
      state.models.insert(firmware, Model())
    }

    boot = helpers.boot("01 {passes.join(" ")} A0", outcome, index + 1)
    state.add_boot("{saved.board}", Boot { ..boot, firmware, began: start + 1s * index })
  }

  expect state.firmwares_behind().is_empty()
  expected = state.later_models.all().to_list()
  state.later_models.clear()
  for firmware in state.firmwares_behind() { state.catch_up(firmware) }
  expect state.later_models.all().to_list() == expected
}

test "catching up takes boots that only differ in their retries for the same" (
  retries: List<Stage>,
) {
  again = retries.map(stage => "{stage}").join(" ")
  outline = outline_later_passes(helpers.boot("restart 2 3 4 {again} restart 4 2"))
  expect outline.passes == [[2, 3, 4], [4, 2]]
  expect outline.retried == Set.of(retries.map(stage => u16(stage)))
}

// A short way to write boots in tests, as in "01 2F restart 01 gap A0".
import ./boots { Boot, Outcome, Step }
import ./catalog
import ./divider { Lab }
import ./models { Model, Models }
import ./terms

pub const codes = "01 start\n2F restart\nA0 success\nE5 ignore"

pub fn lab() -> Lab {
  Lab { catalog: catalog.parse(codes) catch _ { panic("the codes are valid") }, hang_after: 60s }
}

pub fn shown(steps: [Step]) -> Text {
  words: List<Text> = steps.map(step => match step {
    :checkpoint(code, _) => terms.code_text(code)
    :restart => "restart"
    :gap => "gap"
  })

  words.join(" ")
}

// A checkpoint may have a time, as in "10@250".
pub fn boot(script: Str, outcome: Outcome = :succeeded, number: Int = 1) -> Boot {
  steps = script.words().map(word => parse_step(word) else panic("bad step"))
  Boot { number, firmware: "v1", began: Moment.epoch(), steps, outcome }
}

fn parse_step(word: Str) -> Step? {
  if word == "gap" { return :gap }
  if word == "restart" { return :restart }
  (code, at) = word.cut('@')
  :checkpoint(try terms.parse_code(code), try (at else "0").to_int())
}

pub fn trained(scripts: [Text]) -> Model {
  var model = Model()
  for script in scripts { model.learn(boot(script)) }
  model
}

pub fn both_trained(scripts: [Text]) -> Models {
  var later = Model()
  for script in scripts { later.learn_later_passes(boot(script)) }
  Models { whole: trained(scripts), later }
}

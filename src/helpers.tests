// A short way to write boots in tests, as in "01 2F restart 01 gap A0".
import ./boots { Step }
import ./catalog
import ./divider { Lab }
import ./terms

pub const codes = "01 start\n2F restart\nA0 success\nE5 ignore\n30 stage PCIe scan"

pub fn lab() -> Lab {
  Lab { catalog: catalog.parse(codes) catch _ { panic("the codes are valid") }, hang_after: 60s }
}

pub fn shown(steps: [Step]) -> Text {
  words: List<Text> = steps.map(step => match step {
    :checkpoint(code, _) => terms.code_text(code)
    :restart => "restart"
    :gap => "gap"
  })

  words.join(" ")
}

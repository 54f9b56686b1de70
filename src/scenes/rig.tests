// What the scenes share: some boots, and ways to send them and to ask about them.
import server/scenarios { wait, write_bytes }
import ../boots { Outcome }
import ../helpers
import ../main { with_server }

pub const described_codes = "{helpers.codes}\n30 stage PCIe scan"

pub const good_boot = "01 10 20 30 40 A0"
pub const skip = "01 10 30 hang"

// How a boot that's cut off ends depends on its board's next one.
pub table Course | codes: Str            | outcome: Outcome | departure: Str  | last_code: Str {
  whole          | "01 10 20 30 40 A0"   | :succeeded       | ""              | "A0"
  lossy          | "01 lost 20 30 40 A0" | :succeeded       | ""              | "A0"
  stalls         | "01 10 hang"          | :hung            | "hung after 10" | "10"
  skips          | "01 10 30 hang"       | :hung            | "skipped 20"    | "30"
  skips_more     | "01 10 40 hang"       | :hung            | "skipped 20"    | "40"
  cut_off        | "01 10 30"            | :booting         | "skipped 20"    | "30"
}

pub fn restarting(restarts: Size, last_pass: Str) -> Text {
  "01 10 2F ".repeat(restarts) + last_pass
}

data Adapter { sequence: Int = 0, clock: Int = 0 }
pub type Rack { adapters: Map<Text, Adapter> = Map() }

// Use this to write whole boots, and `with_server` where the datagrams themselves matter.
pub fn with_rack(scenario: fn(edit Rack), codes: Str = helpers.codes) {
  with_server(codes: codes, () => {
    var rack = Rack {}
    scenario(edit rack)
  })
}

// Each code comes 10 ms after the one before, or N ms if "+N" is between them. "lost" is a lost
// datagram that held one checkpoint, and "hang" is a heartbeat 70 seconds later.
pub fn Rack.play(edit self, board: Str, boots: [Str], firmware: Str = "v1") {
  edit adapter = @adapters.get_or_insert(board, Adapter {})
  var delay: Int? = none
  for word in boots.join(" ").words() {
    if word.starts_with("+") {
      delay = word.to_int() else panic("bad delay")
      continue
    }

    adapter.clock += if word == "hang" { 70_000 } else { delay.take() else 10 }
    code = if word == "hang" { "idle" } else { word }
    text = "BCC1 {board} {firmware} 1 {adapter.sequence} {code}@{adapter.clock}"
    if word != "lost" { _ = write_bytes("adapter", text, 1ms) }
    if word != "hang" { adapter.sequence += 1 }
  }

  wait(4s)
}

// Sends datagrams, and waits until the collector has had time to save them.
pub fn emit(datagrams: [Str]) {
  for text in datagrams { _ = write_bytes("adapter", "BCC1 {text}", 1ms) }
  wait(1100ms)
}

// A time on the collector's clock that's a few seconds clear of any datagram.
pub fn quiet_time() -> Moment {
  now = Clock.now()
  wait(4s)
  now
}

// Sends a command on a new connection, and returns the reply.
pub fn ask(command: Str) -> Text {
  reply = write_bytes("engineer", "{command}\n", 10s)
  scenarios.close("engineer")
  reply.bytes().utf8_lossy().trim_end()
}

// Returns the lines that follow `OK n`.
pub fn ask_lines(command: Str) -> List<Text> {
  lines = ask(command).lines().map(line => "{line}")
  expect lines[0] == "OK {lines.size - 1}"
  lines[1..]
}

pub fn without_dates(reply: Str) -> Text {
  reply.lines().map(line => line.cut_text(" began=").0).join("\n")
}

// These tests run the real main on a simulated network, disk and clock.
import server/scenarios { checkpoint, send_sigterm, start, udp_connect_to, wait, write_bytes }

with scenarios

const arguments = ["--listen", "127.0.0.1:8090", "--adapters", "127.0.0.1:8091"]

fn with_server(scenario: fn()) {
  scenarios.run(main, settings: arguments, () => {
    udp_connect_to("adapter", 8091)
    scenario()
  })
}

// Sends datagrams, and waits until the collector has had time to save them.
fn emit(datagrams: [Str]) {
  for text in datagrams { _ = write_bytes("adapter", "BCC1 {text}", 1ms) }
  wait(500ms)
}

// Sends a command on a new connection, and returns the reply.
fn ask(command: Str) -> Text {
  reply = write_bytes("engineer", "{command}\n", 10s)
  scenarios.close("engineer")
  reply.bytes().utf8_lossy().trim_end()
}

test "boards are listed once they're heard, and bad datagrams are counted" {
  with_server(() => {
    emit(["b v2 1 0 idle@5", "a v1 1 0 01@5", "nonsense"])
    expect ask("BOARDS") == "OK 2\na v1\nb v2"
    expect ask("STATUS") == "OK 1\nreceived=3 saved=2 malformed=1 dropped=0"
  })
}

test "a line that isn't a command closes the connection" {
  with_server(() => {
    reply = write_bytes("stranger", "HELLO\nBOARDS\n", 1s)
    expect reply.bytes() == "ERR bad-command\n" and reply.is_closed()
  })
}

test "a shutdown saves what has been received" {
  with_server(() => {
    _ = write_bytes("adapter", "BCC1 a v1 1 0 01@5", 1ms)
    since = checkpoint()
    send_sigterm()
    expect since.exit_codes() == [0]

    start([])
    expect ask("BOARDS") == "OK 1\na v1"
  })
}

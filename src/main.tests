// A scene runs the real main on a simulated network, disk and clock. These are the scenes of the
// program as a whole, and scenes/ has a file for each command or subject.
import server/scenarios { checkpoint, send_sigterm, start, udp_connect_to, write_bytes }
import ./helpers
import ./scenes/rig { ask, emit, without_dates }

with scenarios

const arguments = ["--listen", "127.0.0.1:8090", "--adapters", "127.0.0.1:8091", "--codes", "codes"]

pub fn with_server(scenario: fn(), codes: Str = helpers.codes) {
  scenarios.run(main, settings: arguments, files: [("codes", codes)], () => {
    udp_connect_to("adapter", 8091)
    scenario()
  })
}

test "--hang-after sets how long a booting board may be quiet" {
  with_server(() => {
    start("{arguments.join(" ")} --hang-after 5s".words().map(word => "{word}"))
    emit(["b v1 1 0 01@0 10@10 01@5009 10@5019 01@10019"])
    expect without_dates(ask("BOOTS b")) == """
      OK 3
      b#3 v1 booting restarts=0 gaps=0
      b#2 v1 hung restarts=0 gaps=0
      b#1 v1 reset restarts=0 gaps=0
      """
  })
}

test "a line that isn't a command closes the connection" {
  with_server(() => {
    reply = write_bytes("stranger", "HELLO\nBOARDS\n", 1s)
    expect reply.bytes() == "ERR bad-command\n" and reply.is_closed()
  })
}

test "a shutdown saves what has been received" {
  with_server(() => {
    _ = write_bytes("adapter", "BCC1 a v1 1 0 01@5", 1ms)
    since = checkpoint()
    send_sigterm()
    expect since.exit_codes() == [0]

    start([])
    expect ask("BOARDS") == "OK 1\na v1 booting boots=1 gaps=0 stale=0 silent=0s"
  })
}

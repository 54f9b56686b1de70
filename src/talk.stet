// Handles an engineer's connection. Every command only reads. README.md lists them.
import net
import server/listener
import ./reports

const max_line_size = 256

pub const options: listener.Options = listener.Options { idle_timeout: 30m, shutdown_timeout: 10s }

pub fn handle_connection(edit connection: listener.Connection) {
  loop {
    connection.mark_idle()  // A shutdown doesn't wait for a connection that is between requests.
    line = connection.read_line(max_line_size).utf8_lossy()
    if line.is_blank() { continue }

    // The client may be speaking another protocol, so this closes the connection.
    lines = run_command(line.words().list()) else return connection.send("ERR bad-command\n")
    connection.send("OK {lines.size}\n" + lines.map(text => "{text}\n").join(""))
  }
}

fn run_command(words: [Str]) -> List<Text>? {
  match words {
    ["STATUS"] => reports.status()
    ["BOARDS"] => reports.boards()
    else => none
  }
}

pub fn send_goodbye(socket: net.Conn, reason: listener.EndReason) {
  match reason {
    :full => _ = Net.write(socket, "ERR busy\n")
    :too_long => _ = Net.write(socket, "ERR bad-command\n")
    :draining | :idle | :stopped(_) | :closed | :aborted => {}
  }
}

// Handles an engineer's connection. Every command only reads. README.md lists them.
import error
import net
import server/listener
import server/saved_state
import ./catalog { Catalog }
import ./collector { Inbox }
import ./gather
import ./reports
import ./terms { Code, Name }
import ./windows { Window }

const max_line_size = 256

pub const options: listener.Options = listener.Options { idle_timeout: 30m, shutdown_timeout: 10s }

data BadCommand {}

pub fn handle_connection(edit connection: listener.Connection, codes: Catalog) {
  loop {
    connection.mark_idle()  // A shutdown doesn't wait for a connection that is between requests.
    line = connection.read_line(max_line_size).utf8_lossy()
    if line.is_blank() { continue }

    lines = run_command(line.words().list(), codes) catch e {
      match e {
        // The client may be speaking another protocol, so this closes the connection.
        BadCommand(_) => return connection.send("ERR bad-command\n")
        gather.NotFound(_) => connection.send("ERR not-found\n")
        error.Error(failure) => {
          Log.line("couldn't read the boots: {failure}")
          connection.send("ERR unavailable\n")
        }
      }

      continue
    }

    connection.send("OK {lines.size}\n" + lines.map(text => "{text}\n").join(""))
  }
}

fn run_command(words: [Str], codes: Catalog) -> List<Text> {
  // No command changes what's saved, or what's waiting to be.
  claim never uses saved_state.Store except [saved_state.Database.state]
  claim never uses Inbox except [Inbox.counts]

  match words {
    ["STATUS"] => reports.status()
    ["BOARDS"] => reports.boards()
    ["BOOTS", board] => reports.boot_list(parse_name(board), Int.max_value())
    ["BOOTS", board, last] => reports.boot_list(parse_name(board), parse_number(last))
    ["BOOT", board, number] => reports.boot_steps(parse_name(board), parse_number(number), codes)
    ["FIRMWARES", ..] => reports.firmwares(parse_window(words[1..]))
    ["MODEL", firmware] => reports.model_codes(parse_name(firmware), codes)
    ["ORDER", firmware, code] => reports.orderings_of(parse_name(firmware), parse_code(code))
    ["FAILURES", firmware, ..] => {
      (baseline, window) = parse_baseline_and_window(words[2..])
      reports.failure_groups(parse_name(firmware), baseline, window, codes)
    }
    ["GROUP", board, number, ..] => {
      (baseline, window) = parse_baseline_and_window(words[3..])
      reports.open_group(parse_name(board), parse_number(number), baseline, window, codes)
    }
    ["LOOPS", firmware, ..] =>
      reports.reset_loops(parse_name(firmware), parse_window(words[2..]), codes)
    ["SLOWER", firmware] => reports.slower_stages(parse_name(firmware), parse_name(firmware), codes)
    ["SLOWER", firmware, baseline] =>
      reports.slower_stages(parse_name(firmware), parse_name(baseline), codes)
    else => fail BadCommand {}
  }
}

fn parse_name(word: Str) -> Name { Name.of(word) else fail BadCommand {} }

fn parse_code(word: Str) -> Code { terms.parse_code(word) else fail BadCommand {} }

fn parse_number(word: Str) -> Int { word.parse_digits(10) else fail BadCommand {} }

fn parse_window(words: [Str]) -> Window { windows.parse(words) else fail BadCommand {} }

fn parse_baseline_and_window(words: [Str]) -> (Name?, Window) {
  var baseline: Name? = none, bounds = List<Str>()
  for word in words {
    match word.strip_prefix("baseline=") {
      none => bounds.push(word)
      some(name) if baseline is none => baseline = parse_name(name)
      some(_) => fail BadCommand {}
    }
  }

  (baseline, parse_window(bounds))
}

pub fn send_goodbye(socket: net.Conn, reason: listener.EndReason) {
  match reason {
    :full => _ = Net.write(socket, "ERR busy\n")
    :too_long => _ = Net.write(socket, "ERR bad-command\n")
    :draining | :idle | :stopped(_) | :closed | :aborted => {}
  }
}

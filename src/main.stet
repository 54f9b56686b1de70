// Collects boot checkpoints from adapters over UDP, and answers engineers over TCP.
import cli
import io
import net
import system
import tasks
import server/config
import server/listener
import server/saved_state
import server/saved_state_disk
import ./catalog
import ./collector { Inbox }
import ./divider { Lab }
import ./state { database }
import ./talk

data Options is cli.Cli {
  adapters: net.Address,       // the UDP address that adapters send to
  listen: net.Address,         // the TCP address that engineers connect to
  codes: cli.File,             // the meanings of the checkpoint codes
  hang_after: Duration = 60s,  // how long a booting board may be quiet
  data: cli.File?,             // the folder to save in (data by default)
}

fn read_lab(options: Options) -> Lab {
  if options.hang_after < 1ms {
    fail config.exit_error(2, "--hang-after has to be at least 1ms")
  }

  codes = catalog.parse(io.read_text(options.codes.path())) catch e {
    fail config.exit_error(2, "--codes: {e}")
  }

  Lab { catalog: codes, hang_after: options.hang_after }
}

fn serve(options: Options, lab: Lab) {
  claim before collector.run(_, _) { collector.catch_up returned _ }

  collector.catch_up()
  socket = net.listen_udp(options.adapters.host, options.adapters.port)
  has_listened = listener.serve(
    options.listen.host,
    options.listen.port,
    talk.options,
    port => Console.line("listening on {options.listen.line_with_port(port)}"),
    connection => talk.handle_connection(edit connection, lab.catalog),
    talk.send_goodbye,
    background: () => collector.run(socket, lab),
  )
  if not has_listened { tasks.quit(1) }
}

// The exit code is 2 for a bad setting, 3 if the data is in use, 4 if it's damaged, and 1 for any
// other failure.
fn main() {
  system.private_file_modes()  // so that this machine's other users can't read what it saves
  options = cli.read<Options>("bootcompare")
  lab = read_lab(options)
  folder: Path = options.data?.path() else "data"
  with saved_state.Store = saved_state_disk.open_in(database, folder), Inbox = collector.Waiting() {
    database.upkeep().run(() => serve(options, lab))
  }
}

// Collects boot checkpoints from adapters over UDP, and answers engineers over TCP.
import cli
import net
import system
import tasks
import server/listener
import server/saved_state
import ./collector { Inbox }
import ./state { database }
import ./talk

data Options is cli.Cli {
  adapters: net.Address,  // the UDP address that adapters send to
  listen: net.Address,    // the TCP address that engineers connect to
  data: cli.File?,        // the folder to save in (data by default)
}

fn serve(options: Options) {
  socket = net.listen_udp(options.adapters.host, options.adapters.port)
  has_listened = listener.serve(
    options.listen.host,
    options.listen.port,
    talk.options,
    port => Console.line("listening on {options.listen.line_with_port(port)}"),
    connection => talk.handle_connection(edit connection),
    talk.send_goodbye,
    background: () => collector.run(socket),
  )
  if not has_listened { tasks.quit(1) }
}

// The exit code is 2 for a bad setting, 3 if the data is in use, 4 if it's damaged, and 1 for any
// other failure.
fn main() {
  system.private_file_modes()  // so that this machine's other users can't read what it saves
  options = cli.read<Options>("bootcompare")
  folder: Path = options.data?.path() else "data"
  with saved_state.Store = database.open_in(folder), Inbox = collector.Waiting() {
    database.upkeep().run(() => serve(options))
  }
}

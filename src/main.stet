// salvage --listen HOST:PORT
//
// A salvage yard's queue of pull tickets. README.md has the settings and the protocol.
import cli
import net
import system
import tasks
import zone { Zone }
import server/listener
import server/saved_state
import ./access { Staff }
import ./state { database }
import ./talk

data Options is cli.Cli {
  listen: net.Address,  // where the office and the handhelds connect
}

fn serve(address: net.Address, staff: Staff, time_zone: Zone) {
  has_listened = listener.serve(
    address.host,
    address.port,
    talk.options,
    port => Console.line("listening on {address.line_with_port(port)}"),
    connection => talk.handle_connection(edit connection, staff, time_zone),
    talk.send_goodbye,
  )
  if not has_listened { tasks.quit(1) }
}

// The exit code is 2 for a bad setting, 3 if the data is in use, 4 if it's damaged, and 1 for any
// other failure.
fn main() {
  system.private_file_modes()  // so that this machine's other users can't read what it saves
  options = cli.read<Options>("salvage")
  staff = access.staff_from_env()
  time_zone = zone.local(system.time_zone())
  with saved_state.Store = database.open() {
    database.upkeep().run(() => serve(options.listen, staff, time_zone))
  }
}
